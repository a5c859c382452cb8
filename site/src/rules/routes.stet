// The district's twelve application routes, and which of them a child's answers leave open.
import ./answers { Answers }

pub table Desk | number: Int | place: Str {
  flagpole     | 1           | "by the flagpole"
  tree         | 2           | "under the linden tree"
  sandbox      | 3           | "beside the sandbox"
  court        | 4           | "on the ball court"
}

// Anyone in the line can read a title. So the last three routes, which depend on a delicate answer,
// are named for what was said aloud: that a paper wasn't brought. Their forms are numbered in among
// the others, and they have no desk to themselves.
pub table Route     | title: Str           | desk: Desk | form: Str {
  returning         | "Returning"          | :flagpole  | "E-11"
  pre_k             | "Pre-K"              | :sandbox   | "E-31"
  kindergarten      | "Kindergarten"       | :sandbox   | "E-33"
  transfer          | "School transfer"    | :tree      | "E-21"
  language          | "Language welcome"   | :tree      | "E-23"
  placement         | "Grade placement"    | :flagpole  | "E-13"
  school_choice     | "School choice"      | :court     | "E-41"
  staff_family      | "Staff family"       | :court     | "E-42"
  permit            | "Out-of-town permit" | :court     | "E-43"
  temporary_housing | "Address to follow"  | :tree      | "E-22"
  guardianship      | "Other papers"       | :sandbox   | "E-32"
  foster_care       | "Records to follow"  | :flagpole  | "E-12"
}

pub fn Route.is_open(self, answers: Answers) -> Bool {
  may_be_new = answers.allow(:new_here)
  may_be_housed = may_be_new and (answers.allow(:has_bill) or answers.allow(:own_home))
  may_be_usual = may_be_housed and (answers.allow(:has_certificate) or answers.allow(:parent))
  may_be_zoned = may_be_usual and answers.allow(:in_zone)
  may_be_older = may_be_zoned and answers.allow(:grade_school)
  may_commute = may_be_usual and answers.allow(:out_of_town)
  may_lack_certificate = may_be_housed and answers.allow(:no_certificate)

  match self {
    :returning => answers.allow(:returning)
    :pre_k => may_be_zoned and answers.allow(:pre_k)
    :kindergarten => may_be_zoned and answers.allow(:kindergarten)
    :transfer => may_be_older and answers.allow(:in_english)
    :language => may_be_older and answers.allow(:other_language)
    :placement => may_be_older and answers.allow(:at_home)
    :school_choice => may_be_usual and answers.allow(:in_district)
    :staff_family => may_commute and answers.allow(:staff)
    :permit => may_commute and answers.allow(:not_staff)
    :temporary_housing => may_be_new and answers.allow(:no_bill) and answers.allow(:temporary_home)
    :guardianship => may_lack_certificate and answers.allow(:guardian)
    :foster_care => may_lack_certificate and answers.allow(:foster_carer)
  }
}

pub fn remaining(answers: Answers) -> List<Route> {
  claim every route: Route { result.has(route) == route.is_open(answers) }

  Route.all.filter(route => route.is_open(answers))
}
