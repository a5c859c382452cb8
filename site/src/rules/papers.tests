import ./helpers { choosing }

fn extra_papers(choices: [Choice]) -> List<Paper> {
  papers_for(choosing(choices).plus(:chose(:new_here)))
    .filter(paper => paper is not :photo_id and paper is not :vaccinations)
}

test "each kind of application has its own paper" {
  expect extra_papers([:in_zone, :grade_school, :in_english]) == [:report_card]
  expect extra_papers([:in_zone, :grade_school, :other_language]) == [:school_records]
  expect extra_papers([:in_zone, :grade_school, :at_home]) == [:work_sample]
  expect extra_papers([:in_district]) == [:zone_letter]
  expect extra_papers([:out_of_town, :staff]) == [:staff_badge]
  expect extra_papers([:out_of_town, :not_staff]) == [:release_letter]
}

test "an answer that a correction has made irrelevant adds no paper" {
  expect extra_papers([:in_zone, :staff, :pre_k, :in_english]).is_empty()
  expect papers_for(choosing([:returning, :in_district, :has_bill])) == [:photo_id, :contacts]
}
