import ./helpers { choosing }

fn extra_papers(choices: [Choice], route: Route) -> List<Paper> {
  papers_for(choosing(choices).plus(:chose(:new_here)), route)
    .filter(paper => paper is not :photo_id and paper is not :vaccinations)
}

test "each kind of application has its own paper" {
  expect extra_papers([:in_zone, :grade_school, :in_english], :transfer) == [:report_card]
  expect extra_papers([:in_zone, :grade_school, :other_language], :language) == [:school_records]
  expect extra_papers([:in_zone, :grade_school, :at_home], :placement) == [:work_sample]
  expect extra_papers([:in_district], :school_choice) == [:zone_letter]
  expect extra_papers([:out_of_town, :staff], :staff_family) == [:staff_badge]
  expect extra_papers([:out_of_town, :not_staff], :permit) == [:release_letter]
}

test "an answer that a correction has made irrelevant adds no paper" {
  expect extra_papers([:in_zone, :staff, :pre_k, :in_english], :pre_k).is_empty()
  expect papers_for(choosing([:returning, :in_district, :has_bill]), :returning)
    == [:photo_id, :contacts]
}
