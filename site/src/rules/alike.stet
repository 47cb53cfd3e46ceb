// Sampling is slow with many items, and most perils are treated just like another. So whatever has
// to try every peril groups them here, and tries only the first of each group.
import ./loss { Event }
import ./terms { Peril }
import ./trial { Sides }

// The first of some events that are settled alike, and the perils of them all.
pub data Alike { event: Event, perils: List<Peril> }

// The groups are in the order of their first events.
pub fn group_alike(sides: Sides, events: [Event]) -> List<Alike> {
  claim every at, event in events {
    if not events[..at].any(earlier => settle_alike(sides, earlier, event)) {
      result.any(group => group.event == event)
    }
  }

  var groups = List<Alike>()
  for done, event in events {
    invariant every group in groups { events[..done].has(group.event) }

    if groups.find_where(group => settle_alike(sides, group.event, event)) is some(at) {
      groups[at].perils.push(event.peril)
    } else {
      groups.push(Alike { event, perils: [event.peril] })
    }
  }

  groups
}

// Whether the two do the same damage, and no term tells their perils apart.
pub fn settle_alike(sides: Sides, a: Event, b: Event) -> Bool {
  a.ceilings == b.ceilings
    and (sides.expiring + sides.renewal).all(
      term => term.scope.has_peril(a.peril) == term.scope.has_peril(b.peril)
    )
}
