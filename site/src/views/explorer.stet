// Lets someone move through an event's losses, from a scratch to the worst, with the chart and the
// worked example following.
import ../desk
import ../rules/cuts { Example }
import ../rules/money { brief, dollars, round_up }
import ../rules/plot { close_up, next_meeting }
import ../rules/samples { Sample, samples }
import ../rules/trial { Trial }
import ../rules/wording { brief_difference, more_or_less, turn_text }
import ./chart { Chart }
import ./worked_example { WorkedExample }

// The loss that's picked, and the largest that the chart shows.
data Focus { example: Example, size: Int, span: Int }

// `children` are drawn beside the chart.
pub view Explorer(example: Example, children: view()) {
  var picked: Focus? = none
  live meeting =
    [desk.quoted, desk.sides].filter_map(it => next_meeting(it, example.event, example.size)).max()
  live near = close_up(example.event, @meeting else example.size)

  // What was picked for one example means nothing for the next.
  live focus = if @picked is some(it) and it.example == example {
    it
  } else {
    Focus { example, size: example.size, span: @near }
  }

  live size = @focus.size
  live span = @focus.span
  live trial = Trial(desk.sides, example.event.of_size(@size))
  live sampled = samples(desk.sides, example.event)

  fn pick_sample(chosen: Int) {
    reach = if chosen > @near { example.event.worst() } else { @near }
    @picked = Focus { example, size: chosen, span: reach }
  }

  <div class="explorer">
    <figure>
      <Chart
        event_drawn={example.event}
        span={@span}
        marked={@trial}
        on.pick={@picked = Focus { ..@focus, size: min(round_up(value), @span) }}
      />
      <figcaption>"Size of the loss. Drag across the chart, or pick a sample below."</figcaption>
    </figure>
    <div class="beside">children()</div>
  </div>
  <section>
    <h3>
      "Sample losses "
      <small>"A dot marks a deductible that's met or a limit that runs out."</small>
    </h3>
    <div class="samples">
      for sample in @sampled key sample.trial.loss.total() {
        total = sample.trial.loss.total()
        <SampleButton sample={sample} is_picked={total == @size} on.pick={pick_sample(total)}/>
      }
    </div>
    if @sampled.first_where(it => it.trial.loss.total() == @size) is some(sample) {
      for turn in sample.turns key (turn.side, turn.term.id) {
        <p class="turn">{turn_text(turn)}</p>
      }
    }
  </section>
  <WorkedExample loss={@trial.loss}/>
}

view SampleButton(sample: Sample, is_picked: Bool, on.pick) {
  (size, shortfall) = (sample.trial.loss.total(), sample.trial.shortfall())

  <button
    class="plain sample"
    class.turning={not sample.turns.is_empty()}
    aria-label="Loss of {dollars(size)}"
    aria-description="The renewal pays {more_or_less(-shortfall)}"
    aria-pressed={is_picked}
    on.click={on.pick()}
  >
    <span>{brief(size)}</span>
    " "
    <small class.bad={shortfall > 0} class.good={shortfall < 0}>
      {brief_difference(-shortfall)}
    </small>
  </button>
}
