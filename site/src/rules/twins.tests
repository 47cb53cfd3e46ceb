import ./fixtures { Crowded, crowded }

test "a twin is idle just when it doesn't answer, even with no other scope in the way" (
  drawn: List<Crowded>,
) {
  terms = crowded(drawn)
  for term in terms {
    alike = terms.filter(it => it.scope == term.scope)
    answers = cover_for(alike, :flood, term.scope.items[0]) == :under(term.id)
    expect is_idle_twin(terms, term) == not answers
  }
}
