import ./helpers { choosing }

test "a second answer to a question replaces the first" {
  answers = choosing([:pre_k, :in_zone, :kindergarten])
  expect answers.allow(:kindergarten) and not answers.allow(:pre_k)
  expect answers.plus(:dont_know(:grade)).allow(:pre_k)
}

test "what was tapped on a card isn't among the spoken answers" {
  expect choosing([:no_bill, :temporary_home, :guardian]).spoken() == choosing([:no_bill])
}
