import ./family { Family }
import ./plan { standings_of }
import ./questions { Choice }

fn checklist_of(children: [List<Choice>]) -> Checklist {
  var family = Family()
  for position, choices in children {
    if position > 0 { family.add_sibling() }
    for choice in choices { family.record(position, :chose(choice)) }
  }

  checklist_for(standings_of(family))
}

test "the household's papers keep their order, whichever child needs each first" {
  checklist = checklist_of([
    [:returning],
    [:new_here, :out_of_town, :staff, :no_bill, :own_home, :has_certificate],
    [:new_here, :has_certificate],
  ])
  expect checklist.household == [:photo_id, :any_mail, :staff_badge]
  expect checklist.children
    == [[:contacts], [:vaccinations, :certificate], [:vaccinations, :certificate]]
}

test "a letter is each child's own, though the household's answers call for it" {
  checklist = checklist_of([
    [:new_here, :in_district, :has_bill, :has_certificate],
    [:new_here, :has_certificate],
  ])
  expect checklist.household == [:photo_id, :bill]
  expect checklist.children.all(papers => papers == [:vaccinations, :certificate, :zone_letter])
}
