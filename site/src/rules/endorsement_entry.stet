// An endorsement or a priced option as it's being typed.
import ./entry { Mistake, read_name }
import ./policy { Endorsement }
import ./term_entry { TermEntry }
import ./terms { Id, Term }

pub data EndorsementEntry {
  id: Id,
  name: Text = "",
  price: Text = "",
  deletes: List<Id> = [],
  adds: List<TermEntry> = [],
}

pub fn EndorsementEntry.of(endorsement: Endorsement, price: Str = "") -> EndorsementEntry {
  Endorsement { id, name, deletes, adds } = endorsement
  EndorsementEntry { id, name, price, deletes, adds: adds.map(term => TermEntry.of(term)) }
}

// Deletes a term and adds a copy of it, to be edited.
pub fn EndorsementEntry.rewrite(edit self, term: Term, new_id: Id) {
  @deletes.push(term.id)
  @adds.push(TermEntry { ..TermEntry.of(term), id: new_id })
}

pub fn EndorsementEntry.read(self) -> Endorsement {
  name = read_name(@name, "endorsement")
  if @deletes.is_empty() and @adds.is_empty() {
    fail Mistake { message: "“{name}” has to add, change or delete a term." }
  }

  Endorsement { id: @id, name, deletes: @deletes, adds: @adds.map(entry => entry.read()) }
}
