// One loss, settled step by step under each policy.
import ../desk
import ../rules/loss { Loss }
import ../rules/money { dollars }
import ../rules/settlement { Line }
import ../rules/terms { Term }
import ../rules/trial { Trial }
import ../rules/wording { damages_text, listed, more_or_less }
import ../rules/working { Step }
import ./plain_table { PlainTable, figures, words }

pub view WorkedExample(loss: Loss) {
  live trial = Trial(desk.sides, loss)
  live quoted = Trial(desk.quoted, loss)
  live is_amended =
    Step.all.any(step => step.amount(@trial.renewal) != step.amount(@quoted.renewal))
  live steps = Step.all.filter(
    step => not step.is_subtracted()
      or [@trial.expiring, @quoted.renewal, @trial.renewal].any(lines => step.amount(lines) > 0)
  )
  live columns = [words("step", "Step"), figures("expiring", "Expiring")]
    + if @is_amended {
      [figures("quoted", "Renewal as quoted"), figures("renewal", "With options")][..].list()
    } else {
      [figures("renewal", "Renewal")][..].list()
    }

  <div class="worked">
    <p class="outcome">
      "After {loss.peril.event} that costs {dollars(loss.total())}, the renewal pays "
      <strong class.bad={@trial.shortfall() > 0} class.good={@trial.shortfall() < 0}>
        {more_or_less(-@trial.shortfall())}
      </strong>
      if @is_amended { " with its options." } else { "." }
    </p>
    <p class="damages">{damages_text(loss, desk.items)}</p>
    <PlainTable label="Worked example" size={@steps.size} columns={@columns}>
      view cell(row, field) {
        step = @steps[row]
        match field {
          "step" => <span class.total={step == :paid}>{step.label}</span>
          "expiring" => <Figure step={step} lines={@trial.expiring} terms={desk.sides.expiring}/>
          "quoted" => <Figure step={step} lines={@quoted.renewal} terms={desk.quoted.renewal}/>
          else => <Figure step={step} lines={@trial.renewal} terms={desk.sides.renewal}/>
        }
      }
    </PlainTable>
  </div>
}

view Figure(step: Step, lines: [Line], terms: [Term]) {
  amount = step.amount(lines)
  reasons = step.reasons(lines, terms)

  <span
    class="figure"
    class.total={step == :paid}
    class.muted={step.is_subtracted() and amount == 0}
  >
    {dollars(if step.is_subtracted() { -amount } else { amount })}
  </span>
  if not reasons.is_empty() { <small class="reason">{listed(reasons)}</small> }
}
