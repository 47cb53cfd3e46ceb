// Pairs the two policies' coverages by what they answer for. Their names play no part.
import ./terms { Id, Item, Peril, Term, cover_for }
import ./trial { Sides }

// Coverages that stand for each other. One side is empty for a coverage with no counterpart.
pub data Group { expiring: List<Term>, renewal: List<Term> }

pub table Pairing | label: Str {
  removed         | "Removed"
  added           | "Added"
  merged          | "Merged"
  split           | "Split"
  regrouped       | "Regrouped"
  rescoped        | "Scope changed"
  lowered         | "Lower limit"
  raised          | "Higher limit"
  renamed         | "Renamed"
  unchanged       | "Unchanged"
}

pub fn Group.pairing(self) -> Pairing {
  claim (result == :removed) == @renewal.is_empty()
  claim (result == :added) == (@expiring.is_empty() and not @renewal.is_empty())

  match (@expiring.size, @renewal.size) {
    (_, 0) => :removed
    (0, _) => :added
    (1, 1) => one_for_one(@expiring[0], @renewal[0])
    (_, 1) => :merged
    (1, _) => :split
    else => :regrouped
  }
}

fn one_for_one(before: Term, after: Term) -> Pairing {
  if before.scope != after.scope { return :rescoped }
  if total_limit([after]) < total_limit([before]) { return :lowered }
  if total_limit([after]) > total_limit([before]) { return :raised }
  if before.name == after.name { :unchanged } else { :renamed }
}

pub fn total_limit(coverages: [Term]) -> Int { coverages.sum(term => term.limit() else 0) }

// Two coverages are counterparts if each is the one that answers for the same damage. So a small
// coverage isn't lost inside a broad one that names its item but excludes its peril. Coverages with
// the very same scope are counterparts too, even if an exclusion keeps one from ever answering.
pub fn are_counterparts(sides: Sides, items: [Item], before: Term, after: Term) -> Bool {
  claim if result {
    before.is_coverage()
      and after.is_coverage()
      and items.any(item => before.scope.has_item(item.id) and after.scope.has_item(item.id))
  }

  before.is_coverage()
    and after.is_coverage()
    and items.any(
      item => Peril.all.any(
        peril => before.scope.has(peril, item.id)
          and after.scope.has(peril, item.id)
          and (before.scope == after.scope or both_answer(sides, peril, item.id, before, after))
      )
    )
}

fn both_answer(sides: Sides, peril: Peril, item: Id, before: Term, after: Term) -> Bool {
  cover_for(sides.expiring, peril, item) == :under(before.id)
    and cover_for(sides.renewal, peril, item) == :under(after.id)
}

pub fn is_removed(sides: Sides, items: [Item], before: Term) -> Bool {
  before.is_coverage()
    and not sides.renewal.any(after => are_counterparts(sides, items, before, after))
}

fn is_added(sides: Sides, items: [Item], after: Term) -> Bool {
  after.is_coverage()
    and not sides.expiring.any(before => are_counterparts(sides, items, before, after))
}

// Lists the removed coverages first, then the added ones, and then the rest.
pub fn pair(sides: Sides, items: [Item]) -> List<Group> {
  // A coverage stands alone exactly when it has no counterpart, whatever its limit.
  claim every before in sides.expiring {
    if before.is_coverage() {
      result.any(group => group.renewal.is_empty() and group.expiring.has(before))
        == every after in sides.renewal { not are_counterparts(sides, items, before, after) }
    }
  }

  claim every after in sides.renewal {
    if after.is_coverage() {
      result.any(group => group.expiring.is_empty() and group.renewal.has(after))
        == every before in sides.expiring { not are_counterparts(sides, items, before, after) }
    }
  }

  removed = sides.expiring.filter(term => is_removed(sides, items, term))
  added = sides.renewal.filter(term => is_added(sides, items, term))
  removed.map(term => Group { expiring: [term], renewal: [] })
    + added.map(term => Group { expiring: [], renewal: [term] })
    + linked(sides, items)
}

fn linked(sides: Sides, items: [Item]) -> List<Group> {
  claim every group in result {
    not group.expiring.is_empty() and not group.renewal.is_empty()
  }

  var groups = List<Group>()
  for before in sides.expiring {
    for after in sides.renewal {
      if are_counterparts(sides, items, before, after) { link(edit groups, sides, before, after) }
    }
  }

  groups
}

// Puts two counterparts in one group, along with all that either was already grouped with.
fn link(edit groups: List<Group>, sides: Sides, before: Term, after: Term) {
  joined = groups.filter(group => group.expiring.has(before) or group.renewal.has(after))
  groups.retain(group => not joined.has(group))
  groups.push(Group {
    expiring: sides.expiring.filter(
      term => term == before or joined.any(it => it.expiring.has(term))
    ),
    renewal: sides.renewal.filter(term => term == after or joined.any(it => it.renewal.has(term))),
  })
}
