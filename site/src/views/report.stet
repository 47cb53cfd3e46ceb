// The comparison as the client will read it on paper.
import icons { Icon }
import locale
import ../desk
import ../rules/money { dollars, signed }
import ../screens
import ./coverages { Coverages }
import ./form_parts { WordsField }
import ./plain_table { PlainTable, figures, words }
import ./report_changes { CutExamples, CutSummary, Improvements }
import ./verdict { Verdict }
import ./worked_example { WorkedExample }

pub view Report() {
  var today = locale.local_date(Clock.now())
  live comparison = desk.comparison

  <Controls/>
  <article class="paper light">
    <header>
      <h2>"Your renewal, against the policy you have"</h2>
      <p class="byline">
        if not @comparison.client.is_empty() { "For {@comparison.client} · " }
        if not @comparison.broker.is_empty() { "Prepared by {@comparison.broker} · " }
        if @today is some(day) { {locale.date(day)} }
      </p>
    </header>
    <Verdict/>
    if not @comparison.advice.is_empty() {
      <section><h3>"Our advice"</h3><p class="advice">{@comparison.advice}</p></section>
    }
    <CutSummary/>
    <Improvements/>
    <Price/>
    <section><h3>"Coverages, side by side"</h3><Coverages/></section>
    <CutExamples/>
    <OwnLosses/>
    <footer>
      "These examples illustrate the terms as they were entered, and the policies' own wording decides a claim. Each loss is one event, and both policies face the very same damage. Any depreciation, coinsurance penalty and deductible come off in that order, before limits apply. Yearly aggregate limits are left out."
    </footer>
  </article>
}

view Controls() {
  <div class="block report-controls">
    <label>"Prepared by" <WordsField which={:broker} label="Prepared by"/></label>
    <label>
      "Your advice to the client"
      <WordsField which={:advice} label="Your advice to the client"/>
    </label>
    <button class="primary" on.click={Window.print()}><Icon name={icons.printer}/>"Print"</button>
    if desk.undecided > 0 {
      <p class="alert warning">
        <span>
          "{desk.undecided.with_noun("cut is", "cuts are")} still to decide, and the report will say so. "
          <button class="link" on.click={screens.show(:changes)}>"Go to the changes"</button>
        </span>
      </p>
    }
  </div>
}

data Charge { label: Text, amount: Text, is_total: Bool = false }

fn charges() -> List<Charge> {
  comparison = desk.comparison
  options = comparison.chosen_options().map(option => Charge {
    label: "Option: {option.endorsement.name}",
    amount: signed(option.price),
  })

  var rows: List<Charge> = [
    Charge { label: "Renewal as quoted", amount: dollars(comparison.renewal.premium) },
  ]
  rows.append(options)
  rows.push(Charge {
    label: "Renewal in all",
    amount: dollars(comparison.renewal_premium()),
    is_total: true,
  })

  rows.push(Charge { label: "Expiring policy", amount: dollars(comparison.expiring.premium) })
  rows
}

// With no options, the verdict's two premiums say it all.
view Price() {
  live rows = charges()
  live columns = [words("label", "Charge"), figures("amount", "For the year")]

  if desk.comparison.chosen_options().is_empty() { return }
  <section class="whole">
    <h3>"What it costs"</h3>
    <PlainTable label="Premiums" class="charges" size={@rows.size} columns={@columns}>
      view cell(row, field) {
        charge = @rows[row]
        <span class.total={charge.is_total}>
          if field == "label" { {charge.label} } else { {charge.amount} }
        </span>
      }
    </PlainTable>
  </section>
}

view OwnLosses() {
  live losses = desk.comparison.own_losses_in_report()

  if @losses.is_empty() { return }
  <section>
    <h3>"Other losses to consider"</h3>
    for own in @losses key own {
      <div class="case own">
        <WorkedExample loss={own.to_loss(desk.items)}/>
        <button
          class="small screen-only"
          on.click={desk.update(it => it.own_losses.retain(other => other != own))}
        >
          "Leave this out"
        </button>
      </div>
    }
  </section>
}
