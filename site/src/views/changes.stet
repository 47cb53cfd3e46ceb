// The list of what the renewal changes, beside the one that's open.
import ../desk
import ../rules/causes { Cause }
import ../rules/cuts { Cut }
import ../rules/money { signed }
import ../rules/review { Change, Status }
import ../rules/story { cut_kind, improvement_kind, improvement_terms }
import ../rules/terms { Id }
import ../rules/trial { Sides }
import ./decision { Decision }
import ./explorer { Explorer }
import ./term_summary { TermSummaries }

// A row is remembered by its cause and term, since its place moves as the policies are edited.
type Choice = cut(Cause, Id) | improvement(Cause, Id)

var choice: Choice? = none

fn as_cut(cut: Cut) -> Choice { :cut(cut.cause(), cut.term.id) }

fn as_improvement(gain: Cut) -> Choice { :improvement(gain.cause(), gain.term.id) }

live rows = desk.changes.map(change => as_cut(change.cut)) + desk.improvements.map(as_improvement)
live open = @rows.first_where(row => row == @choice) else @rows.first()

fn open_row(row: Choice) {
  @choice = row

  // On a narrow screen the detail is below the list, where the click would seem to do nothing.
  if Window.matches_media("(max-width: 56rem)") { Window.scroll_to("detail") }
}

pub view Changes() {
  <div class="changes">
    <div class="change-list">
      <h2>
        "Cuts "
        if not desk.changes.is_empty() {
          <small class="progress">
            "{desk.changes.size - desk.undecided} of {desk.changes.size} decided"
          </small>
        }
      </h2>
      if desk.changes.is_empty() { <p class="muted">"No sample loss pays less."</p> }
      for change in desk.changes key as_cut(change.cut) {
        <Row
          row={as_cut(change.cut)}
          name={change.cut.term.name}
          kind={kind_of(change)}
          difference={-change.shortfall_left()}
        >
          <StatusBadge status={change.status}/>
        </Row>
      }
      if not desk.improvements.is_empty() { <h2>"Improvements"</h2> }
      for gain in desk.improvements key as_improvement(gain) {
        <Row
          row={as_improvement(gain)}
          name={gain.term.name}
          kind={improvement_kind(gain, desk.sides)}
          difference={gain.shortfall}
        ></Row>
      }
    </div>
    <article class="sheet detail" id="detail">
      if desk.changes.first_where(change => as_cut(change.cut) == @open) is some(change) {
        <CutDetail change={change}/>
      } else if desk.improvements.first_where(gain => as_improvement(gain) == @open) is some(gain) {
        <ImprovementDetail gain={gain}/>
      } else {
        <p class="empty">"The two policies pay the same on every sample loss that was tried."</p>
      }
    </article>
  </div>
}

view Row(row: Choice, name: Str, kind: Str, difference: Int, children: view()) {
  <button
    class="plain change"
    aria-label="{kind}: {name}"
    aria-current={row == @open}
    on.click={open_row(row)}
  >
    <span class="change-name">{name}</span>
    <span class="change-amount" class.bad={difference < 0} class.good={difference > 0}>
      {signed(difference)}
    </span>
    <small>{kind}</small>
    children()
  </button>
}

pub view StatusBadge(status: Status) {
  <span
    class="badge"
    class.danger={status == :open}
    class.warning={status == :reduced}
    class.success={status == :restored}
  >
    {status.label}
  </span>
}

pub fn kind_of(change: Change) -> Text { cut_kind(change.cut, desk.sides_of(change)) }

view CutDetail(change: Change) {
  <h2>"{change.cut.term.name} " <small>{kind_of(change)}</small></h2>
  <BeforeAndAfter terms={desk.terms_of(change)}/>
  if change.cut.example is some(example) {
    <Explorer example={example}><Decision change={change}/></Explorer>
  } else {
    what = match change.cut.cause() {
      :removed => "coverage has no counterpart"
      :limit => "limit is lower"
      else => "clause is stricter"
    }
    <p class="muted">"This {what}, though none of the sample losses pays less for it."</p>
    <Decision change={change}/>
  }
}

view ImprovementDetail(gain: Cut) {
  <h2>"{gain.term.name} " <small>{improvement_kind(gain, desk.sides)}</small></h2>
  <BeforeAndAfter terms={improvement_terms(gain, desk.sides, desk.links)}/>
  if gain.example is some(example) {
    <Explorer example={example}>
      <h3>"Nothing to decide"</h3>
      <p class="muted">
        "The renewal pays more here. The client's report says so, beside the cuts."
      </p>
    </Explorer>
  }
}

pub view BeforeAndAfter(terms: Sides) {
  <div class="before-after">
    <div class="expiring">
      <p class="side">"Expiring"</p>
      <TermSummaries terms={terms.expiring} empty="No such term"/>
    </div>
    <div class="renewal">
      <p class="side">"Renewal"</p>
      <TermSummaries terms={terms.renewal} empty="No such term"/>
    </div>
  </div>
}
