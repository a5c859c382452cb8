// The papers to have ready.
import ./admissions_key { next_step, what_is_known_at_a_desk }
import ./answers { Answers }
import ./questions { Choice, Question }
import ./routes { Route }

// A paper is listed once all of its reasons have been given, and the parent has held back on its
// `unsure_of` question, if it has one. None of those is delicate: "any official paper" covers a
// court order as well as it does an insurance card. A paper that's `only_for` a route is listed
// with that route's form alone, since a card may lead elsewhere than the spoken answers point.
pub table Paper         | only_for: Route? | unsure_of: Question? | label: Str                                | reasons: [Choice] {
  photo_id              | none             | none                 | "Your photo ID"                           | []
  contacts              | none             | none                 | "Two emergency contacts"                  | [:returning]
  vaccinations          | none             | none                 | "Vaccination record"                      | [:new_here]
  bill                  | none             | none                 | "Lease or utility bill"                   | [:new_here, :has_bill]
  any_mail              | none             | none                 | "Any mail with your name on it"           | [:new_here, :no_bill]
  bill_or_mail          | none             | :bill                | "Lease or bill, or else any mail with your name on it" | [:new_here]
  certificate           | none             | none                 | "Birth certificate"                       | [:new_here, :has_certificate]
  any_record            | none             | none                 | "Any official paper that names the child" | [:new_here, :no_certificate]
  certificate_or_record | none             | :certificate         | "Birth certificate, or else any official paper that names the child" | [:new_here]
  report_card           | none             | none                 | "Last report card"                        | [:new_here, :in_zone, :grade_school, :in_english]
  school_records        | none             | none                 | "School records, in any language"         | [:new_here, :in_zone, :grade_school, :other_language]
  work_sample           | none             | none                 | "A sample of the child’s writing"         | [:new_here, :in_zone, :grade_school, :at_home]
  zone_letter           | :school_choice   | none                 | "Letter from your zoned school"           | []
  staff_badge           | :staff_family    | none                 | "District staff badge"                    | []
  release_letter        | :permit          | none                 | "Letter from your own district"           | []
}

fn Paper.is_needed(self, answers: Answers, route: Route) -> Bool {
  if @only_for is some(owner) and owner != route { return false }
  if @unsure_of is some(question) and not answers.hold_back(question) { return false }
  @reasons.all(reason => answers.include(reason))
}

pub fn papers_for(answers: Answers, route: Route) -> List<Paper> {
  Paper.all.filter(paper => paper.is_needed(answers, route))
}

// The district's three papers that belong to one form each.
spec fn form_of(paper: Paper) -> Str? {
  match paper {
    :zone_letter => "E-41"
    :staff_badge => "E-42"
    :release_letter => "E-43"
    else => none
  }
}

// Nobody leaves the line to fetch another form's paper, or waits at a desk without their own.
pub proof fn a_forms_paper_goes_with_it_alone(answers: Answers, route: Route, paper: Paper) {
  claim if form_of(paper) is some(form) {
    papers_for(answers, route).has(paper) == (route.form == form)
  }
}

pub spec fn shows_the_address(paper: Paper) -> Bool { paper is :bill | :any_mail | :bill_or_mail }

spec fn names_the_child(paper: Paper) -> Bool {
  paper is :certificate | :any_record | :certificate_or_record
}

// No new child reaches a desk without being told of both papers, or is told of either twice. A
// returning child needs neither.
pub proof fn a_new_child_is_told_of_both_papers(answers: Answers, route: Route) {
  require next_step(answers) == :go_to_desk(route)

  spec lines = if route is :returning { 0 } else { 1 }
  claim papers_for(answers, route).count(shows_the_address) == lines
  claim papers_for(answers, route).count(names_the_child) == lines

  what_is_known_at_a_desk(answers, route)
  prove Paper.all.count(paper => paper.is_needed(answers, route) and shows_the_address(paper))
    == lines
  prove Paper.all.count(paper => paper.is_needed(answers, route) and names_the_child(paper))
    == lines
  count_after_filter(Paper.all, paper => paper.is_needed(answers, route), shows_the_address)
  count_after_filter(Paper.all, paper => paper.is_needed(answers, route), names_the_child)
}

// This turns a count of the list into a count of the table, whose rows the prover can go through.
proof fn count_after_filter(
  papers: [Paper],
  is_kept: fn(Paper) -> Bool,
  counts: fn(Paper) -> Bool,
) {
  claim papers.filter(is_kept).count(counts)
    == papers.count(paper => is_kept(paper) and counts(paper))

  if papers.size > 0 { count_after_filter(papers[1..], is_kept, counts) }
}

// On any other question, holding back gives the same list as not having been asked.
pub proof fn holding_back_elsewhere_adds_no_paper(
  answers: Answers,
  question: Question,
  route: Route,
) {
  require question is not :bill and question is not :certificate
  require answers.get(question) is some(:dont_know(_) | :rather_not_say(_))

  spec unasked = answers.without(question)
  claim papers_for(answers, route) == papers_for(unasked, route)

  filter_same(
    Paper.all,
    paper => paper.is_needed(answers, route),
    paper => paper.is_needed(unasked, route),
  )
}

// Two children who said the same aloud and are given the same form are asked for the same papers.
pub proof fn one_form_has_one_list(one: Answers, other: Answers, route: Route) {
  require one.said_the_same(other)
  claim papers_for(one, route) == papers_for(other, route)

  filter_same(
    Paper.all,
    paper => paper.is_needed(one, route),
    paper => paper.is_needed(other, route),
  )
}

// A card can change the route, but the list then tells an onlooker nothing that the desk doesn't.
pub proof fn only_desk_4_changes_the_list(answers: Answers, one: Route, other: Route) {
  claim if one.desk.number != 4 and other.desk.number != 4 {
    papers_for(answers, one) == papers_for(answers, other)
  }

  claim papers_for(answers, one).filter(paper => form_of(paper) is none)
    == papers_for(answers, other).filter(paper => form_of(paper) is none)

  filters_agree(
    Paper.all,
    paper => paper.is_needed(answers, one),
    paper => paper.is_needed(answers, other),
    paper => form_of(paper) is none,
  )
}

proof fn filters_agree(
  papers: [Paper],
  one: fn(Paper) -> Bool,
  other: fn(Paper) -> Bool,
  matters: fn(Paper) -> Bool,
) {
  require every paper: Paper { not matters(paper) or one(paper) == other(paper) }
  claim papers.filter(one).filter(matters) == papers.filter(other).filter(matters)

  if papers.size > 0 { filters_agree(papers[1..], one, other, matters) }
}

// Nor can a card choose among that desk's forms, and so among its papers.
pub proof fn the_form_at_desk_4_is_settled_aloud(
  one: Answers,
  other: Answers,
  mine: Route,
  theirs: Route,
) {
  require one.said_the_same(other)
  require next_step(one) == :go_to_desk(mine) and next_step(other) == :go_to_desk(theirs)
  claim if mine.desk.number == 4 and theirs.desk.number == 4 { mine == theirs }
}
