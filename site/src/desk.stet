// The comparison that's open, which is saved in the browser, and all that follows from it.
import storage
import extra/undo
import ./rules/bakery { bakery }
import ./rules/comparison { Comparison, Words }
import ./rules/counterparts { counterparts }
import ./rules/cuts { find_cuts, find_improvements }
import ./rules/entry { Mistake }
import ./rules/headline { headline }
import ./rules/loss { Event }
import ./rules/pairing { added_coverages, removed_coverages }
import ./rules/policy { Policy }
import ./rules/review { Change, review }
import ./rules/saving { check_savable, read_comparison }
import ./rules/story { cut_terms }
import ./rules/stricter { stricter_reach }
import ./rules/survey { survey, survey_everything }
import ./rules/terms { Id, Peril }
import ./rules/together { together }
import ./rules/trial { Side, Sides }

var history = undo.History<Comparison>.new(max_steps: 200)

// Undoing past another tab's change would erase its work.
live store = storage.slot(
  "comparison",
  bakery(),
  from_text: read_comparison,
  on.outside_change: @history.clear(),
)

pub live comparison = @store.value
pub live is_unreadable = @store.is_unreadable
pub live items = @comparison.items

// The policies with the chosen options attached, and without them.
pub live sides = @comparison.as_chosen()
pub live quoted = @comparison.as_quoted()

// The searches depend on the terms alone, so a new name or an acceptance doesn't run them again.
live quoted_cuts = find_cuts(@quoted, @items)
live current_cuts = if @sides == @quoted { @quoted_cuts } else { find_cuts(@sides, @items) }
pub live links = counterparts(@sides, @items)
live quoted_links = if @sides == @quoted { @links } else { counterparts(@quoted, @items) }
live everything = survey_everything(@sides, @items)

pub live improvements = find_improvements(@sides, @items)
pub live changes = review(@quoted_cuts, @current_cuts, @comparison)
pub live undecided = @changes.count(change => not change.is_decided())
pub live cuts_together = together(@changes, @everything, @sides, @items)

// The proofs stop at the rules, so these check that each rule is given the right policies.
tested claim every term in removed_coverages(@sides, @items) {
  @changes.any(
    it => it.cut.cause() == :removed and it.cut.term.id == term.id and it.status != :restored
  )
}

tested claim every term in added_coverages(@sides, @items) {
  @improvements.any(gain => gain.cause() == :removed and gain.term == term)
}

tested claim every term in @sides.renewal {
  stricter_reach(@sides, @items, term) is none
    or @changes.any(it => it.left.any(cut => cut.term == term))
}

tested claim every peril in Peril.all {
  if survey(@sides, Event(peril, @items))?.outcome is some(:less(amount)) {
    amount <= (@cuts_together?.shortfall() else headline(@changes).figure())
  }
}

pub live can_undo = @history.can_undo()
pub live can_redo = @history.can_redo()

// The policies in which a change's cut was found.
pub fn sides_of(change: Change) -> Sides {
  if change.is_quoted { @quoted } else { @sides }
}

pub fn terms_of(change: Change) -> Sides {
  cut_terms(change.cut, sides_of(change), if change.is_quoted { @quoted_links } else { @links })
}

// Ids are drawn at random, so that two tabs never hand out the same one.
pub fn new_id() -> Id { Random.below(1 << 48) }

// Makes a change to the comparison, as one step that can be undone. One that fails changes nothing.
pub fn update(make_change: pure fn(edit Comparison) fails Mistake) fails Mistake {
  before = save(make_change)
  if before != @store.value { @history.record(before) }
}

// Returns the comparison as it was.
fn save(make_change: pure fn(edit Comparison) fails Mistake) -> Comparison fails Mistake {
  @store.change(it => {
    was = copy it
    make_change(edit it)
    check_savable(it)
    was
  })
}

// Every keystroke is saved, but all those of one visit to a field are undone together.
var has_typed = false

pub fn enter_field() { @has_typed = false }

pub fn set_words(which: Words, typed: Str) {
  before = save(it => it.words(which) = typed)
  if @has_typed or before == @store.value { return }
  @history.record(before)
  @has_typed = true
}

pub fn step_back() {
  var restored = copy @store.value
  if @history.undo(edit restored) { @store.set(restored) }
}

pub fn step_forward() {
  var restored = copy @store.value
  if @history.redo(edit restored) { @store.set(restored) }
}

pub fn choose(option: Id, is_chosen: Bool) { update(it => it.choose(option, is_chosen)) }

pub fn accept(change: Change) {
  update(it => for cut in change.left { it.accept(cut) })
}

pub fn reopen(change: Change) {
  update(it => for cut in change.left { it.reopen(cut) })
}

pub fn update_policy(side: Side, make_change: pure fn(edit Policy)) {
  update(it => make_change(edit it.policy(side)))
}
