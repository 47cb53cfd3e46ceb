import ./fixtures { building, coverage, exclusion, signs, stock }

test "the narrowest coverage answers, wherever it's listed" {
  listed = [coverage(10, 900, [building, stock]), coverage(11, 5, [stock], perils: [:outage])]
  for policy in [listed[..], listed.reversed()] {
    expect cover_for(policy, :outage, stock) == :under(11)
    expect cover_for(policy, :fire, stock) == :under(10)
    expect cover_for(policy, :fire, signs) == :missing
  }
}

test "of two coverages with the same scope, the larger answers" {
  expect cover_for([coverage(10, 5, [signs]), coverage(11, 9, [signs])], :wind, signs) == :under(11)
}

test "an exclusion beats even a coverage that names the peril" {
  policy = [coverage(10, 900, [stock], perils: [:flood]), exclusion(11, perils: [:flood])]
  expect cover_for(policy, :flood, stock) == :excluded(11)
}
