// Runs a loss of the broker's own through both policies, and can add it to the report.
import icons { Icon }
import ../desk
import ../rules/money { brief }
import ../rules/own_loss { OwnLoss }
import ../rules/terms { Id, Peril }
import ./worked_example { WorkedExample }

type Reading = blank | mistaken(message: Text) | ready(OwnLoss)

// These outlast a visit to another tab, where the broker may go to try an option on this loss.
var peril = Peril.flood
var typed = Map<Id, Text>()

live reading = read_form()

fn read_form() -> Reading {
  own = OwnLoss.read(@peril, @typed, desk.items) catch mistake { return :mistaken(mistake.message) }
  if own.amounts.is_empty() { :blank } else { :ready(own) }
}

fn add_to_report(own: OwnLoss) {
  desk.update(it => if not it.own_losses.has(own) { it.own_losses.push(own) })
}

pub view OwnLossForm() {
  <section class="sheet detail own-loss">
    <h2>"Try a loss of your own"</h2>
    <div class="fields">
      <label>
        "Peril"
        <select aria-label="Peril" value={edit @peril}>
          for choice in Peril.all { <option value={choice.name}>{choice.label}</option> }
        </select>
      </label>
      for item in desk.items.filter(it => it.is_at_risk_from(@peril)) {
        <label>
          {item.name}
          <input
            aria-label="Damage to {item.name}"
            placeholder="Up to {brief(item.value)}"
            value={@typed.get(item.id) else ""}
            on.input={@typed[item.id] = value}
          />
        </label>
      }
    </div>
    match @reading {
      :blank => <p class="muted">
        "Enter the damage to any of the items, to see what each policy pays."
      </p>
      :mistaken(message) => <p class="alert danger" role="status">{message}</p>
      :ready(own) => {
        loss = own.to_loss(desk.items)
        is_added = desk.comparison.own_losses.any(it => it.to_loss(desk.items) == loss)
        <WorkedExample loss={loss}/>
        <div>
          <button disabled={is_added} on.click={add_to_report(own)}>
            if is_added {
              <Icon name={icons.check}/>"It's in the report"
            } else {
              <Icon name={icons.plus}/>"Add to the report"
            }
          </button>
        </div>
      }
    }
  </section>
}
