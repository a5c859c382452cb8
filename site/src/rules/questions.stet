// The district's questions, in the order that the key considers them.

// A household's answer holds for every child in it.
pub type Scope = household | child

pub table Question | scope: Scope | is_delicate: Bool | prompt: Str {
  enrolled         | :child       | false             | "Has this child been at Linden School before?"
  area             | :household   | false             | "Which part of town are you coming from?"
  employer         | :household   | false             | "Does anyone at home work for the school district?"
  grade            | :child       | false             | "Which grade is this child starting?"
  schooling        | :child       | false             | "Where were this child’s lessons last year?"
  bill             | :household   | false             | "Did you bring a current lease or utility bill in your name?"
  certificate      | :child       | false             | "Did you bring this child’s birth certificate, with your name on it?"
  housing          | :household   | true              | "Where is your family staying at the moment?"
  custody          | :child       | true              | "Who has custody of this child?"
}

// The other claims take these two columns on trust, so a slip in the table would leave them true.
claim every question: Question { question.is_delicate == (question is :housing | :custody) }

claim every question: Question {
  (question.scope is :household) == (question is :area | :employer | :bill | :housing)
}

pub table topic(question: Question) -> Str {
  :enrolled            => "At Linden before"
  :area                => "Coming from"
  :employer            => "Works for the district"
  :grade               => "Starting"
  :schooling           => "Last year"
  :bill                => "Lease or bill"
  :certificate         => "Birth certificate"
  :housing or :custody => "A quiet question"
}

// A line for the clerk, which isn't read aloud.
pub table hint(question: Question) -> Str {
  :enrolled             => "Ask aloud, and tap what you hear. Any earlier year counts, even Pre-K."
  :area                 => "The Linden zone runs from the river to the railway. No address is needed."
  :employer             => "Any Millbrook school or office counts, full time or part time."
  :grade                => "Pre-K starts at four and kindergarten at five, counted on September 1."
  :schooling            => "If it was a mix, go by most of the year."
  :bill or :certificate => "Plenty of families haven’t. There’s no need to ask why."
  :housing or :custody  => "Don’t read it aloud. They tap an answer, and it’s hidden at once."
}

pub table Choice  | question: Question | label: Str {
  returning       | :enrolled          | "Yes, returning"
  new_here        | :enrolled          | "No, new here"
  in_zone         | :area              | "The Linden zone"
  in_district     | :area              | "Elsewhere in Millbrook"
  out_of_town     | :area              | "Outside Millbrook"
  staff           | :employer          | "Yes"
  not_staff       | :employer          | "No"
  pre_k           | :grade             | "Pre-K"
  kindergarten    | :grade             | "Kindergarten"
  grade_school    | :grade             | "Grades 1 to 5"
  in_english      | :schooling         | "At school, in English"
  other_language  | :schooling         | "At school, in another language"
  at_home         | :schooling         | "At home, or not in school"
  has_bill        | :bill              | "Yes, it’s here"
  no_bill         | :bill              | "Not with me"
  has_certificate | :certificate       | "Yes, it’s here"
  no_certificate  | :certificate       | "Not with me"
  own_home        | :housing           | "In a long-term home of our own, rented or owned"
  temporary_home  | :housing           | "Somewhere temporary, such as with friends, or in a motel, shelter or car"
  parent          | :custody           | "I do, as their parent, with no court involved"
  guardian        | :custody           | "A relative or guardian, or a parent by court order"
  foster_carer    | :custody           | "A foster family or an agency"
}

pub fn Question.choices(self) -> List<Choice> {
  claim every choice: Choice { result.has(choice) == (choice.question == self) }
  claim result.size >= 1

  Choice.all.filter(choice => choice.question == self)
}

expect Question.all.all(question => question.choices().size >= 2)
