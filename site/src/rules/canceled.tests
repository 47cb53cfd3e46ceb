import ./fixtures { building, coverage, exclusion, items, signs, stock }

// The signs can only be lost to wind.
test "a coverage is canceled by the exclusion that reaches the most of it, if they reach it all" {
  flood = coverage(10, 900, [building, stock, signs], perils: [:flood])
  (on_stock, on_building) = (exclusion(11, on: [stock]), exclusion(12, on: [building]))
  expect canceled_by([flood, on_stock], items, flood) is none
  expect canceled_by([flood, exclusion(13, on: [signs]), on_stock, on_building], items, flood)?.id
    == 11
  expect canceled_by([flood, on_stock, exclusion(13, perils: [:flood])], items, flood)?.id == 13
  expect canceled_by([on_stock, on_building], items, flood) is none
}

test "no exclusion is blamed for a coverage that lists nothing that can happen" {
  flood = coverage(10, 900, [signs], perils: [:flood])
  expect canceled_by([flood, exclusion(11)], items, flood) is none
}
