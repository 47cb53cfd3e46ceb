import ../desk
import ../rules/notes { notes_beside }
import ../rules/policy { Endorsement }
import ../rules/terms { Term }
import ../rules/trial { Side }
import ../rules/wording { listed, rule_text, scope_text }

// A term's name and amount, over what it applies to.
pub view TermSummary(term: Term) {
  <div class="term">
    <span class="term-name">{term.name}</span>
    " "
    <span class="term-amount">{rule_text(term.rule)}</span>
    " "
    <small>{scope_text(term.scope, desk.items)}</small>
  </div>
}

pub view TermSummaries(terms: [Term], empty: Str) {
  <div class="terms">
    for term in terms { <TermSummary term={term}/> }
    if terms.is_empty() { <span class="muted">{empty}</span> }
  </div>
}

// A term as it's written in a policy, struck out if an endorsement deletes it.
pub view WrittenTerm(term: Term, side: Side) {
  if desk.comparison.policy(side).deleter_of(term.id) is some(endorsement) {
    <del><TermSummary term={term}/></del>
    <small class="deleter">"Deleted by “{endorsement.name}”"</small>
  } else {
    <TermSummary term={term}/>
    <Notes term={term} side={side}/>
  }
}

view Notes(term: Term, side: Side) {
  live beside = notes_beside(desk.sides.of(side), desk.items, term)

  for note in @beside {
    <small class="term-note {note.topic.name}">{note.text}</small>
  }
}

// What an endorsement does to a policy.
pub view Amendments(endorsement: Endorsement, side: Side) {
  deleted = desk.comparison.policy(side).written().filter(term => endorsement.deletes.has(term.id))

  <div class="terms amendments">
    if not deleted.is_empty() {
      <small class="deleter">"Deletes {listed(deleted.map(term => "“{term.name}”"))}"</small>
    }
    for term in endorsement.adds { <WrittenTerm term={term} side={side}/> }
  </div>
}
