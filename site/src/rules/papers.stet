// The papers to have ready.
import ./admissions_key { next_step, what_is_known_at_a_desk }
import ./answers { Answers }
import ./questions { Choice, Question }
import ./routes { Route }

// A paper is listed once all of its reasons have been given, and the parent has held back on its
// `unsure_of` question, if it has one. None of those is delicate: "any official paper" covers a
// court order as well as it does an insurance card.
pub table Paper         | unsure_of: Question? | label: Str                                | reasons: [Choice] {
  photo_id              | none                 | "Your photo ID"                           | []
  contacts              | none                 | "Two emergency contacts"                  | [:returning]
  vaccinations          | none                 | "Vaccination record"                      | [:new_here]
  bill                  | none                 | "Lease or utility bill"                   | [:new_here, :has_bill]
  any_mail              | none                 | "Any mail with your name on it"           | [:new_here, :no_bill]
  bill_or_mail          | :bill                | "Lease or bill, or else any mail with your name on it" | [:new_here]
  certificate           | none                 | "Birth certificate"                       | [:new_here, :has_certificate]
  any_record            | none                 | "Any official paper that names the child" | [:new_here, :no_certificate]
  certificate_or_record | :certificate         | "Birth certificate, or else any official paper that names the child" | [:new_here]
  report_card           | none                 | "Last report card"                        | [:new_here, :in_zone, :grade_school, :in_english]
  school_records        | none                 | "School records, in any language"         | [:new_here, :in_zone, :grade_school, :other_language]
  work_sample           | none                 | "A sample of the child’s writing"         | [:new_here, :in_zone, :grade_school, :at_home]
  zone_letter           | none                 | "Letter from your zoned school"           | [:new_here, :in_district]
  staff_badge           | none                 | "District staff badge"                    | [:new_here, :out_of_town, :staff]
  release_letter        | none                 | "Letter from your own district"           | [:new_here, :out_of_town, :not_staff]
}

fn Paper.is_needed(self, answers: Answers) -> Bool {
  if @unsure_of is some(question) and not answers.hold_back(question) { return false }
  @reasons.all(reason => answers.include(reason))
}

pub fn papers_for(answers: Answers) -> List<Paper> {
  Paper.all.filter(paper => paper.is_needed(answers))
}

// The district's three papers that belong to one form each.
spec fn form_of(paper: Paper) -> Str? {
  match paper {
    :zone_letter => "E-41"
    :staff_badge => "E-42"
    :release_letter => "E-43"
    else => none
  }
}

// Nobody leaves the line to fetch another form's paper, or waits at a desk without their own.
pub proof fn a_forms_paper_goes_with_it_alone(answers: Answers, route: Route, paper: Paper) {
  require next_step(answers) == :go_to_desk(route)
  claim if form_of(paper) is some(form) { papers_for(answers).has(paper) == (route.form == form) }
}

spec fn shows_the_address(paper: Paper) -> Bool { paper is :bill | :any_mail | :bill_or_mail }

spec fn names_the_child(paper: Paper) -> Bool {
  paper is :certificate | :any_record | :certificate_or_record
}

// No new child reaches a desk without being told of both papers, or is told of either twice. A
// returning child needs neither.
pub proof fn a_new_child_is_told_of_both_papers(answers: Answers, route: Route) {
  require next_step(answers) == :go_to_desk(route)

  spec lines = if route is :returning { 0 } else { 1 }
  claim papers_for(answers).count(shows_the_address) == lines
  claim papers_for(answers).count(names_the_child) == lines

  what_is_known_at_a_desk(answers, route)
  prove Paper.all.count(paper => paper.is_needed(answers) and shows_the_address(paper)) == lines
  prove Paper.all.count(paper => paper.is_needed(answers) and names_the_child(paper)) == lines
  count_after_filter(Paper.all, paper => paper.is_needed(answers), shows_the_address)
  count_after_filter(Paper.all, paper => paper.is_needed(answers), names_the_child)
}

// This turns a count of the list into a count of the table, whose rows the prover can go through.
proof fn count_after_filter(
  papers: [Paper],
  is_kept: fn(Paper) -> Bool,
  counts: fn(Paper) -> Bool,
) {
  claim papers.filter(is_kept).count(counts)
    == papers.count(paper => is_kept(paper) and counts(paper))

  if papers.size > 0 { count_after_filter(papers[1..], is_kept, counts) }
}

// On any other question, holding back gives the same list as not having been asked.
pub proof fn holding_back_elsewhere_adds_no_paper(answers: Answers, question: Question) {
  require question is not :bill and question is not :certificate
  require answers.get(question) is some(:dont_know(_) | :rather_not_say(_))

  spec unasked = answers.without(question)
  claim papers_for(answers) == papers_for(unasked)

  filter_same(Paper.all, paper => paper.is_needed(answers), paper => paper.is_needed(unasked))
}

// Two families who have said the same things aloud are asked for the same papers.
pub proof fn cards_never_change_the_papers(one: Answers, other: Answers) {
  require every question: Question {
    question.is_delicate or one.get(question) == other.get(question)
  }

  claim papers_for(one) == papers_for(other)

  prove every choice: Choice {
    choice.question.is_delicate or one.include(choice) == other.include(choice)
  }

  prove every paper: Paper { paper.is_needed(one) == paper.is_needed(other) }
}
