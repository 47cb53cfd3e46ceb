import ./fixtures { between, building, coverage, exclusion, items }

// The signs can only be lost to wind.
test "perils are grouped unless an item or a term of either policy tells them apart" {
  kept = coverage(1, 900, [building])
  sides = between([kept], [kept, exclusion(2, perils: [:flood, :sewer])])
  events = [Peril.fire, :wind, :flood, :pipe, :sewer].map(peril => Event(peril, items))
  for compared in [sides, sides.swapped()] {
    expect group_alike(compared, events).map(group => (group.event.peril, group.perils))
      == [(:fire, [:fire, :pipe]), (:wind, [:wind]), (:flood, [:flood, :sewer])]
  }
}
