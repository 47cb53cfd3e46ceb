// The parts of the client's report that are about cuts and improvements.
import ../desk
import ../rules/cuts { Example }
import ../rules/money { dollars, signed }
import ../rules/review { Change, remedies }
import ../rules/story { improvement_kind }
import ../rules/wording { item_names, what_is_left }
import ./changes { BeforeAndAfter, StatusBadge, kind_of }
import ./plain_table { PlainTable, figures, words }
import ./worked_example { WorkedExample }

pub view CutSummary() {
  live columns = [
    words("change", "Change"), words("example", "Example"), figures("quoted", "As quoted"),
    words("status", "Decision"),
  ]

  <section>
    <h3>"Where the renewal pays less"</h3>
    <PlainTable
      label="Cuts"
      class="summary"
      size={desk.changes.size}
      columns={@columns}
      cards={true}
      empty="No cuts were found."
    >
      view cell(row, field) {
        change = desk.changes[row]
        match field {
          "change" => <Titled name={change.cut.term.name} kind={kind_of(change)}/>
          "example" => <ExampleLine example={change.cut.example}/>
          "quoted" => if change.is_quoted {
            <span class="figure">{signed(-change.cut.shortfall)}</span>
          } else {
            "From an option"
          }
          else => <Outcome change={change}/>
        }
      }
    </PlainTable>
  </section>
}

view Outcome(change: Change) {
  <StatusBadge status={change.status}/>
  if not change.left.is_empty()
      and (not change.is_quoted or change.shortfall_left() != change.cut.shortfall) {
    <small class="reason">"Can still pay {dollars(change.shortfall_left())} less"</small>
  }
}

pub view Improvements() {
  live columns = [
    words("change", "Change"), words("example", "Example"), figures("gain", "Difference"),
  ]

  if desk.improvements.is_empty() { return }
  <section class="whole">
    <h3>"Where it pays more"</h3>
    <PlainTable
      label="Improvements"
      class="gains"
      size={desk.improvements.size}
      columns={@columns}
      cards={true}
    >
      view cell(row, field) {
        gain = desk.improvements[row]
        match field {
          "change" => <Titled name={gain.term.name} kind={improvement_kind(gain, desk.sides)}/>
          "example" => <ExampleLine example={gain.example}/>
          else => <span class="figure">{signed(gain.shortfall)}</span>
        }
      }
    </PlainTable>
  </section>
}

view Titled(name: Str, kind: Str) {
  <strong>{name}</strong> " " <small class="reason">{kind}</small>
}

view ExampleLine(example: Example?) {
  if example is some(Example { event, size }) {
    <div>
      "{event.peril.label}, {dollars(size)} "
      <small class="reason">{item_names(desk.items, event.ceilings.map(it => it.item))}</small>
    </div>
  } else {
    "No sample loss pays differently"
  }
}

pub view CutExamples() {
  if desk.changes.is_empty() { return }
  <section>
    <h3>"Worked examples"</h3>
    for at, change in desk.changes key (change.cut.cause(), change.cut.term.id) {
      <div class="case">
        <h4>
          "{at + 1}. {change.cut.term.name} " <small>{kind_of(change)}</small> " "
          <StatusBadge status={change.status}/>
        </h4>
        <BeforeAndAfter terms={desk.terms_of(change)}/>
        if change.cut.example is some(example) {
          <WorkedExample loss={example.loss()}/>
        }
        <Aftermath change={change}/>
      </div>
    }
  </section>
}

view Aftermath(change: Change) {
  for remedy in remedies(desk.comparison, change.cut) key remedy.option.id() {
    option = remedy.option
    if option.is_chosen {
      <p class="aftermath chosen">
        "Option chosen: {option.endorsement.name}, at {dollars(option.price)} a year."
      </p>
    }
  }
  for cut in change.left key (cut.cause(), cut.term.id) {
    if not cut.is_same_as(change.cut) { <p class="aftermath">{what_is_left(cut)}</p> }
  }
  if change.status == :restored
      and change.cut.example is some(example)
      and example.run(desk.sides).shortfall() > 0 {
    <p class="aftermath">
      "This cut is restored. What's still short here comes from another in this report."
    </p>
  }
}
