// The figures behind the chart of payouts against the size of the loss.
import ./loss { Event }
import ./samples { clauses_differ, landmarks, leader, turns_of }
import ./trial { Sides, Trial }

pub data Point { size: Int, expiring: Int, renewal: Int }

const even_steps = 60

// Every turning point is included, so that corners are drawn where they are. The even steps follow
// the gentler bends, as when a deductible moves from one item to another.
pub fn plot(sides: Sides, event: Event, span: Int) -> List<Point> {
  corners = landmarks(sides, event, turns_of(sides, event)).filter(size => size < span)
  sizes = List.filled_by(even_steps + 1, step => span * step / even_steps) + corners
  sizes.sorted().map(size => {
    trial = Trial(sides, event.of_size(size))
    Point { size, expiring: trial.expiring_pays(), renewal: trial.renewal_pays() }
  })
}

// Round marks for an axis, from 0 up to the first that reaches `top`.
pub fn ticks(top: Int) -> List<Int> {
  step = tick_step(top)
  List.filled_by(max(top.ceil_div(step), 1) + 1, count => count * step)
}

fn tick_step(top: Int) -> Int {
  var unit = 1
  loop {
    if [1, 2, 5].first_where(digit => digit * unit * 5 >= top) is some(digit) {
      return digit * unit
    }

    unit *= 10
  }
}

// Where a clause has parted the payouts at this size, the next loss at which they meet again. With
// a heavy penalty that's far beyond the example, and the chart has to reach it.
pub fn next_meeting(sides: Sides, event: Event, size: Int) -> Int? {
  if not clauses_differ(sides, event) { return none }
  lead = leader(sides, event, size)
  if lead == 0 { return none }
  landmarks(sides, event, turns_of(sides, event))
    .first_where(later => later > size and leader(sides, event, later) != lead)
}

// How much of an event's range to draw so that a loss of this size is well in view.
pub fn close_up(event: Event, size: Int) -> Int {
  min(ticks(size * 3 / 2).last() else size, event.worst())
}
