import ./helpers { choosing }

fn two_children() -> Family {
  var family = Family()
  family.record(0, :chose(:in_zone))
  family.record(0, :chose(:pre_k))
  family.record(0, :chose(:temporary_home))
  family.record(0, :chose(:guardian))
  family.add_sibling()
  family
}

test "a sibling starts with the household's answers, and no others" {
  expect two_children().answers_for(1) == choosing([:in_zone, :temporary_home])
}

test "a child's own answer stays with the child, and the household's reaches both" {
  var family = two_children()
  family.record(1, :chose(:kindergarten))
  family.record(1, :chose(:out_of_town))
  family.erase(1, :housing)
  family.erase(1, :custody)
  expect family.answers_for(0) == choosing([:out_of_town, :pre_k, :guardian])
  expect family.answers_for(1) == choosing([:out_of_town, :kindergarten])
}

test "the later children move down when one is removed, and keep their names" {
  var family = two_children()
  family.add_sibling()
  family.rename(0, " Maya ")
  family.remove(1)
  family.add_sibling()
  expect List.filled_by(3, position => family.label(position)) == ["Maya", "Child 2", "Child 3"]
}
