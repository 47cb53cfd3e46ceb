// Every peril against every item, with the one that's picked opened underneath.
import ../desk
import ../rules/loss { Event }
import ../rules/money { brief }
import ../rules/survey { Finding, Outcome, survey }
import ../rules/terms { Id, Peril }
import ../rules/wording { item_name, more_or_less }
import ./explorer { Explorer }
import ./own_loss_form { OwnLossForm }
import ./plain_table { PlainTable, figures, words }

var peril = Peril.flood

// With no item, the peril strikes everything at once.
var item: Id? = none

fn event_of(cause: Peril, struck: Id?) -> Event {
  Event(cause, desk.items).only(it => struck is none or it == struck)
}

fn name_of(struck: Id?) -> Text {
  if struck is some(id) { item_name(desk.items, id) } else { "Everything" }
}

pub view Losses() {
  live columns = [words("peril", "Peril"), figures("all", "Everything")][..].list()
    + desk.items.map(it => figures("{it.id}", it.name))
  live finding = survey(desk.sides, event_of(@peril, @item))

  <section class="block">
    <h2>"Where the payouts part"</h2>
    <p class="lead">
      "Each cell has the most that the renewal falls short by on its sample losses, or else the most that it gains. Pick one to see why."
    </p>
    <div class="sheet">
      <PlainTable
        label="Differences by peril and item"
        class="survey"
        size={Peril.all.size}
        columns={@columns}
      >
        view cell(row, field) {
          if field == "peril" {
            "{Peril.all[row].label}"
          } else {
            <Cell cause={Peril.all[row]} struck={field.to_int()}/>
          }
        }
      </PlainTable>
    </div>
  </section>
  <div class="block workbench">
    if @finding is some(found) {
      <section class="sheet detail" id="picked-event">
        <h2>"{@peril.label} " <small>{name_of(@item)}</small></h2>
        <Explorer example={found.example}></Explorer>
      </section>
    }
    <OwnLossForm/>
  </div>
}

view Cell(cause: Peril, struck: Id?) {
  live finding = survey(desk.sides, event_of(cause, struck))

  if @finding is some(Finding { outcome, .. }) {
    <button
      class="plain cell"
      class.less={outcome is :less(_)}
      class.deep={outcome is :less(amount) and amount >= 100_000}
      class.more={outcome is :more(_)}
      aria-label="{cause.label}, {name_of(struck)}"
      aria-description={spoken(outcome)}
      aria-pressed={cause == @peril and struck == @item}
      on.click={
        (@peril, @item) = (cause, struck)
        Window.scroll_into_view("picked-event")
      }
    >
      {written(outcome)}
    </button>
  } else {
    <span class="cell muted" data-tip="This peril can't damage it">"·"</span>
  }
}

table written(outcome: Outcome) -> Text {
  :less(amount) => "−{brief(amount)}"
  :more(amount) => "+{brief(amount)}"
  :same         => "same"
  :never_paid   => "neither pays"
}

fn spoken(outcome: Outcome) -> Text {
  match outcome {
    :less(amount) => "The renewal pays {more_or_less(-amount)}"
    :more(amount) => "The renewal pays {more_or_less(amount)}"
    :same => "Both pay the same"
    :never_paid => "Neither pays"
  }
}
