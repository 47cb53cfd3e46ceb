import ./fixtures { building, coverage, flat, items }

expect ticks(0) == [0, 1]
expect ticks(2_000_000) == [0, 500_000, 1_000_000, 1_500_000, 2_000_000]
expect ticks(101) == [0, 50, 100, 150]

test "a corner between two even steps is drawn where it is" {
  sides = Sides {
    expiring: [coverage(1, 900_000, [building])],
    renewal: [coverage(1, 123_456, [building]), flat(2, 777)],
  }

  points = plot(sides, Event(:fire, items[..1]), 600_000)
  expect points.has(Point { size: 777, expiring: 777, renewal: 0 })
  expect points.has(Point { size: 124_233, expiring: 124_233, renewal: 123_456 })
  expect points.last() == Point { size: 600_000, expiring: 600_000, renewal: 123_456 }
}

test "a close-up holds its loss, and no loss that can't happen" (size: u16) {
  event = Event(:wind, items[2..])
  if size <= event.worst() { expect size <= close_up(event, size) <= event.worst() }
}
