// A policy is its main terms and the endorsements that alter them.
import json { Json }
import ./money { Dollars }
import ./terms { Id, Term }

// As on paper, an endorsement changes a term by deleting it and adding another. So the order in
// which endorsements are attached makes no difference to which terms are in force.
pub data Endorsement { key id: Id, name: Text, deletes: List<Id> = [], adds: List<Term> = [] }
pub Endorsement is Json

pub data Policy {
  insurer: Text = "",
  premium: Dollars = 0,
  terms: List<Term> = [],
  endorsements: List<Endorsement> = [],
}

pub Policy is Json

// Every term that's written in the policy, including those that an endorsement deletes.
pub fn Policy.written(self) -> List<Term> {
  @terms + @endorsements.flat_map(endorsement => endorsement.adds)
}

pub fn Policy.deleter_of(self, id: Id) -> read Endorsement? {
  @endorsements.first_where(endorsement => endorsement.deletes.has(id))
}

pub fn Policy.in_force(self) -> List<Term> {
  claim every term: Term { result.has(term) == is_in_force(term, @terms, @endorsements) }

  // Ties go to the term that was entered first, so the order matters too.
  claim result == (@terms + @endorsements.flat_map(it => it.adds)).filter(
    term => not @endorsements.any(it => it.deletes.has(term.id))
  )

  @written().filter(term => @deleter_of(term.id) is none)
}

// A term is in force if it's a main term or an endorsement adds it, and no endorsement deletes it.
pub spec fn is_in_force(term: Term, main_terms: [Term], endorsements: [Endorsement]) -> Bool {
  (main_terms.has(term) or endorsements.any(it => it.adds.has(term)))
    and not endorsements.any(it => it.deletes.has(term.id))
}
