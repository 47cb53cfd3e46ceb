import ./fixtures { building, coverage, exclusion, shared }

fn ids_in_force(endorsements: List<Endorsement>) -> List<Id> {
  main_terms: List<Term> = [coverage(10, 900, [building]), exclusion(11, perils: [:flood])]
  Policy { terms: main_terms, endorsements }.in_force().map(term => term.id)
}

test "an endorsement can delete a main term or another's, in either order" {
  flood = Endorsement { id: 20, name: "Flood", deletes: [11], adds: [shared(12, 100)] }
  raise = Endorsement { id: 21, name: "More flood", deletes: [12], adds: [shared(13, 500)] }
  expect ids_in_force([]) == [10, 11]
  expect ids_in_force([flood]) == [10, 12]
  expect ids_in_force([flood, raise]) == [10, 13]
  expect ids_in_force([raise, flood]) == [10, 13]
}
