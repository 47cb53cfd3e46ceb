import ./fixtures { coverage, exclusion, items, signs, stock }

test "a coverage names the largest that it pays in place of, for damage that can happen" {
  small = coverage(10, 5, [signs], perils: [:wind])
  broad: List<Term> = [coverage(11, 50, [signs]), coverage(12, 90, [signs, stock])]
  expect displaced_by(broad + [small], items, small)?.id == 12
  expect displaced_by(broad + [small], items, broad[1]) is none
  expect displaced_by(broad + [small, exclusion(13, perils: [:wind])], items, small) is none

  as_large = coverage(10, 90, [signs], perils: [:wind])
  for_fire = coverage(10, 5, [signs], perils: [:fire])
  for term in [as_large, for_fire] { expect displaced_by(broad + [term], items, term) is none }
}
