// Draws what each policy pays as a loss grows, and shades the gap between them.
import ../desk
import ../rules/loss { Event }
import ../rules/money { brief, dollars }
import ../rules/plot { Point, plot, ticks }
import ../rules/trial { Trial }
import ../rules/wording { brief_difference }

const width = 520.0
const height = 290.0
const left = 54.0
const right = 498.0
const top = 10.0
const bottom = 264.0

// The largest loss and the largest payout that fit on the chart.
data Frame { span: Int, ceiling: Int }

fn Frame.x(self, size: Int) -> F64 { left + (right - left) * F64(size) / F64(@span) }

fn Frame.y(self, paid: Int) -> F64 { bottom - (bottom - top) * F64(paid) / F64(@ceiling) }

fn Frame.trace(self, points: [Point], paid: fn(Point) -> Int) -> Text {
  points.map(point => "{@x(point.size).to_fixed(1)},{@y(paid(point)).to_fixed(1)}").join(" ")
}

// The area by which one payout is above the other.
fn Frame.lead(self, points: [Point], paid: fn(Point) -> Int) -> Text {
  "{@trace(points, paid)} {@trace(points.reversed(), it => min(it.expiring, it.renewal))}"
}

// `on.pick` is sent the size of loss that's under the pointer while it's pressed.
pub view Chart(event_drawn: Event, span: Int, marked: Trial, on.pick: Int) {
  var is_dragging = false
  live points = plot(desk.sides, event_drawn, span)
  live quoted = plot(desk.quoted, event_drawn, span)
  live is_amended = @quoted != @points
  live levels = ticks((@points + @quoted).map(it => max(it.expiring, it.renewal)).max() else 0)
  live frame = Frame { span: max(span, 1), ceiling: @levels.last() else 1 }

  fn pick(across: F64) {
    share = ((across * width - left) / (right - left)).clamp(0.0, 1.0)
    on.pick((share * F64(span)).to_int_clamped(0, span))
  }

  <ul class="legend">
    <li class="expiring">"Expiring pays"</li>
    <li class="renewal">
      if @is_amended { "Renewal with options" } else { "Renewal pays" }
    </li>
    if @is_amended { <li class="renewal quoted">"As quoted"</li> }
  </ul>
  <svg
    class="chart"
    viewBox="0 0 {width} {height}"
    role="img"
    aria-label="What each policy pays for losses up to {dollars(span)}"
    on.pointerdown={
      @is_dragging = true
      pick(event.x / event.width)
    }
    on.pointermove={if @is_dragging { pick(event.x / event.width) }}
    on.pointerup={@is_dragging = false}
    on.pointercancel={@is_dragging = false}
  >
    <Axes frame={@frame} levels={@levels}/>
    <polygon class="shortfall" points={@frame.lead(@points, it => it.expiring)}/>
    <polygon class="surplus" points={@frame.lead(@points, it => it.renewal)}/>
    if @is_amended {
      <polyline class="renewal quoted" points={@frame.trace(@quoted, it => it.renewal)}/>
    }
    <polyline class="expiring" points={@frame.trace(@points, it => it.expiring)}/>
    <polyline class="renewal" points={@frame.trace(@points, it => it.renewal)}/>
    <Marker frame={@frame} trial={marked}/>
  </svg>
}

view Axes(frame: Frame, levels: [Int]) {
  for level in levels {
    y = frame.y(level)
    <line class="rule" x1={left} x2={right} y1={y} y2={y}/>
    <text class="level" x={left - 8.0} y={y + 4.0} text-anchor="end">{brief(level)}</text>
  }
  for size in ticks(frame.span).filter(size => size <= frame.span) {
    <text class="size" x={frame.x(size)} y={bottom + 19.0} text-anchor="middle">{brief(size)}</text>
  }
}

view Marker(frame: Frame, trial: Trial) {
  x = frame.x(trial.loss.total())
  (before, after) = (frame.y(trial.expiring_pays()), frame.y(trial.renewal_pays()))

  <line class="marker" x1={x} x2={x} y1={top} y2={bottom}/>
  <circle class="expiring" cx={x} cy={before} r="5.5"/>
  <circle class="renewal" cx={x} cy={after} r="4"/>
  if trial.shortfall() != 0 {
    // The label goes in the gap if that's wide enough, and otherwise under both lines.
    y = if (before - after).abs() > 30.0 {
      (before + after) / 2.0 + 5.0
    } else {
      max(before, after) + 22.0
    }
    is_near_end = x > right - 80.0
    <text
      class="gap"
      class.bad={trial.shortfall() > 0}
      class.good={trial.shortfall() < 0}
      x={if is_near_end { x - 10.0 } else { x + 10.0 }}
      y={min(y, bottom - 6.0)}
      text-anchor={if is_near_end { "end" } else { "start" }}
    >
      {brief_difference(-trial.shortfall())}
    </text>
  }
}
