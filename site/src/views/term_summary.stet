import ../desk
import ../rules/terms { Term }
import ../rules/wording { rule_text, scope_text }

// A term's name and amount, over what it applies to.
pub view TermSummary(term: Term) {
  <div class="term">
    <span class="term-name">{term.name}</span>
    " "
    <span class="term-amount">{rule_text(term.rule)}</span>
    " "
    <small>{scope_text(term.scope, desk.items)}</small>
  </div>
}

pub view TermSummaries(terms: [Term], empty: Str) {
  <div class="terms">
    for term in terms { <TermSummary term={term}/> }
    if terms.is_empty() { <span class="muted">{empty}</span> }
  </div>
}
