// What the broker can do about a cut: buy the cover back, or accept it.
import icons { Icon }
import ../desk
import ../rules/endorsement_entry { EndorsementEntry }
import ../rules/money { dollars }
import ../rules/restoring { restoring }
import ../rules/review { Change, Remedy, remedies }
import ../rules/wording { more_or_less, what_is_left }
import ./endorsement_form { EndorsementEditor }

pub view Decision(change: Change) {
  var drafted: EndorsementEntry? = none
  live offered = remedies(desk.comparison, change.cut)

  fn draft_option() {
    @drafted = EndorsementEntry.of(restoring(change.cut, desk.quoted, desk.items, desk.new_id()))
  }

  <div class="decision">
    <h3>"Restore it, or accept it"</h3>
    for remedy in @offered key remedy.option.id() { <OptionBox remedy={remedy}/> }
    if @offered.is_empty() { <p class="muted">"No option has been priced for this."</p> }
    <Standing change={change}/>
    <div class="row">
      if change.status == :accepted {
        <button on.click={desk.reopen(change)}>"Reopen"</button>
      } else if change.status != :restored {
        <button on.click={desk.accept(change)}>
          <Icon name={icons.check}/>
          if change.status == :reduced { "Accept the rest" } else { "Accept this cut" }
        </button>
      }
      if change.is_quoted and change.status != :restored {
        <button class="ghost" on.click={draft_option()}>
          <Icon name={icons.plus}/>"Price an option"
        </button>
      }
    </div>
  </div>
  if @drafted is some(start) {
    <EndorsementEditor key={start.id} place={:options} start={start} on.close={@drafted = none}/>
  }
}

view OptionBox(remedy: Remedy) {
  option = remedy.option

  <label class="option">
    <input
      type="checkbox"
      aria-label={option.endorsement.name}
      checked={option.is_chosen}
      on.change={desk.choose(option.id(), checked)}
    />
    <span>
      <strong>{option.endorsement.name}</strong>
      <small>
        "{dollars(option.price)} a year. By itself, it pays {more_or_less(remedy.gain)} in the example."
      </small>
    </span>
  </label>
}

view Standing(change: Change) {
  <div class="standing" role="status">
    if change.status == :restored {
      <p class="good">"Restored. Any gap that's left on the chart comes from another cut."</p>
    }
    for cut in change.left key (cut.cause(), cut.term.id) {
      if not cut.is_same_as(change.cut) { <p class="bad">{what_is_left(cut)}</p> }
    }
    if change.status == :accepted { <p>"Accepted. The client's report will say so."</p> }
  </div>
}
