import ../desk
import ../rules/canceled { canceled_by }
import ../rules/displacing { displaced_by }
import ../rules/policy { Endorsement }
import ../rules/terms { Term }
import ../rules/trial { Side }
import ../rules/twins { is_idle_twin }
import ../rules/warnings { clause_warning }
import ../rules/wording { listed, rule_text, scope_text }

// A term's name and amount, over what it applies to.
pub view TermSummary(term: Term) {
  <div class="term">
    <span class="term-name">{term.name}</span>
    " "
    <span class="term-amount">{rule_text(term.rule)}</span>
    " "
    <small>{scope_text(term.scope, desk.items)}</small>
  </div>
}

pub view TermSummaries(terms: [Term], empty: Str) {
  <div class="terms">
    for term in terms { <TermSummary term={term}/> }
    if terms.is_empty() { <span class="muted">{empty}</span> }
  </div>
}

// A term as it's written in a policy, struck out if an endorsement deletes it.
pub view WrittenTerm(term: Term, side: Side) {
  if desk.comparison.policy(side).deleter_of(term.id) is some(endorsement) {
    <del><TermSummary term={term}/></del>
    <small class="deleter">"Deleted by “{endorsement.name}”"</small>
  } else {
    <TermSummary term={term}/>
    if is_idle_twin(desk.sides.of(side), term) {
      <small class="idle">
        "Another coverage pays for the same perils and items, so this one pays nothing in the examples until it has an item of its own."
      </small>
    }
    <Canceled term={term} side={side}/>
    <InPlaceOf term={term} side={side}/>
    <ClauseWarning term={term} side={side}/>
  }
}

view Canceled(term: Term, side: Side) {
  live exclusion = canceled_by(desk.sides.of(side), desk.items, term)

  if @exclusion is some(ban) {
    <small class="canceled">
      "This pays nothing in the examples, as all that it covers is excluded. See “{ban.name}”."
    </small>
  }
}

view InPlaceOf(term: Term, side: Side) {
  live displaced = displaced_by(desk.sides.of(side), desk.items, term)

  if @displaced is some(larger) {
    <small class="in-place">
      "Where both apply, this pays in place of {larger.name}, and not on top of it."
    </small>
  }
}

view ClauseWarning(term: Term, side: Side) {
  live warning = clause_warning(desk.sides.of(side), desk.items, term)

  if @warning is some(text) { <small class="clause-warning">{text}</small> }
}

// What an endorsement does to a policy.
pub view Amendments(endorsement: Endorsement, side: Side) {
  deleted = desk.comparison.policy(side).written().filter(term => endorsement.deletes.has(term.id))

  <div class="terms amendments">
    if not deleted.is_empty() {
      <small class="deleter">"Deletes {listed(deleted.map(term => "“{term.name}”"))}"</small>
    }
    for term in endorsement.adds { <WrittenTerm term={term} side={side}/> }
  </div>
}
