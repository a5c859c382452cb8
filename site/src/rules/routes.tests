import ./helpers { choosing }

test "every route is open before the first answer" { expect remaining(Answers()).size == 12 }

test "a paper that wasn't brought rules nothing out, and one that was does" {
  expect remaining(choosing([:no_bill, :no_certificate])).size == 12
  expect remaining(choosing([:new_here, :in_district, :has_certificate]))
    == [:school_choice, :temporary_housing]
  expect remaining(choosing([:new_here, :in_district, :has_bill]))
    == [:school_choice, :guardianship, :foster_care]
}

test "each route has a title and a form of its own" {
  expect Set.of(Route.all.map(route => "{route.title}")).size == 12
  expect Set.of(Route.all.map(route => "{route.form}")).size == 12
}

test "every desk also serves families who were never shown a card" {
  usual = remaining(choosing([:has_bill, :has_certificate]))
  expect Desk.all.all(desk => usual.any(route => route.desk == desk))
}
