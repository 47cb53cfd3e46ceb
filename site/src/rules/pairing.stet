// Pairs the two policies' coverages by what they answer for. Their names play no part.
import ./terms { Id, Item, Peril, Term, cover_for }
import ./trial { Sides }

// Coverages that stand for each other. One side is empty for a coverage with no counterpart.
pub data Group { expiring: List<Term>, renewal: List<Term> }

pub table Pairing | label: Str {
  removed         | "Removed"
  added           | "Added"
  merged          | "Merged"
  split           | "Split"
  regrouped       | "Regrouped"
  rescoped        | "Scope changed"
  lowered         | "Lower limit"
  raised          | "Higher limit"
  renamed         | "Renamed"
  unchanged       | "Unchanged"
}

pub fn Group.pairing(self) -> Pairing {
  claim (result == :removed) == @renewal.is_empty()
  claim (result == :added) == (@expiring.is_empty() and not @renewal.is_empty())

  match (@expiring.size, @renewal.size) {
    (_, 0) => :removed
    (0, _) => :added
    (1, 1) => one_for_one(@expiring[0], @renewal[0])
    (_, 1) => :merged
    (1, _) => :split
    else => :regrouped
  }
}

fn one_for_one(before: Term, after: Term) -> Pairing {
  if before.scope != after.scope { return :rescoped }
  if total_limit([after]) < total_limit([before]) { return :lowered }
  if total_limit([after]) > total_limit([before]) { return :raised }
  if before.name == after.name { :unchanged } else { :renamed }
}

pub fn total_limit(coverages: [Term]) -> Int { coverages.sum(term => term.limit() else 0) }

// A coverage of the expiring policy, and a counterpart of it in the renewal.
pub data Link { before: Term, after: Term }

pub fn counterparts(sides: Sides, items: [Item]) -> List<Link> {
  claim every link in result {
    link.before.is_coverage()
      and link.after.is_coverage()
      and items.any(
        item => link.before.scope.has_item(item.id) and link.after.scope.has_item(item.id)
      )
  }

  // Twins never share a counterpart, so one can't be dropped or added under cover of another.
  claim every a in result {
    every b in result {
      if a != b and (a.before == b.before or a.after == b.after) {
        not (list_the_same(a.before, b.before) and list_the_same(a.after, b.after))
      }
    }
  }

  all = sides.expiring.flat_map(before => sides.renewal.map(after => Link { before, after }))
  all.filter(link => answer_alike(sides, items, link.before, link.after))
}

spec fn list_the_same(a: Term, b: Term) -> Bool {
  (every peril: Peril { a.scope.has_peril(peril) == b.scope.has_peril(peril) })
    and (every item: Id { a.scope.items.has(item) == b.scope.items.has(item) })
}

// Whether each is the one that answers for the same damage. So a small coverage isn't lost inside a
// broad one that names its item but excludes its peril. Coverages with the very same scope count
// too, even if an exclusion keeps one from ever answering.
fn answer_alike(sides: Sides, items: [Item], before: Term, after: Term) -> Bool {
  before.is_coverage()
    and after.is_coverage()
    and items.any(
      item => Peril.all.any(
        peril => before.scope.has(peril, item.id)
          and after.scope.has(peril, item.id)
          and (before.scope == after.scope or both_answer(sides, peril, item.id, before, after))
      )
    )
}

fn both_answer(sides: Sides, peril: Peril, item: Id, before: Term, after: Term) -> Bool {
  cover_for(sides.expiring, peril, item) == :under(before.id)
    and cover_for(sides.renewal, peril, item) == :under(after.id)
}

pub fn removed_coverages(sides: Sides, items: [Item]) -> List<Term> {
  links = counterparts(sides, items)
  sides.expiring.filter(term => is_removed(links, term))
}

fn is_removed(links: [Link], before: Term) -> Bool {
  before.is_coverage() and not links.any(link => link.before == before)
}

fn is_added(links: [Link], after: Term) -> Bool {
  after.is_coverage() and not links.any(link => link.after == after)
}

// Lists the removed coverages first, then the added ones, and then the rest.
pub fn pair(sides: Sides, items: [Item]) -> List<Group> {
  // A coverage stands alone exactly when it has no counterpart, whatever its limit.
  claim every before in sides.expiring {
    if before.is_coverage() {
      result.any(group => group.renewal.is_empty() and group.expiring.has(before))
        == every link in counterparts(sides, items) { link.before != before }
    }
  }

  claim every after in sides.renewal {
    if after.is_coverage() {
      result.any(group => group.expiring.is_empty() and group.renewal.has(after))
        == every link in counterparts(sides, items) { link.after != after }
    }
  }

  links = counterparts(sides, items)
  removed = sides.expiring.filter(term => is_removed(links, term))
  added = sides.renewal.filter(term => is_added(links, term))
  removed.map(term => Group { expiring: [term], renewal: [] })
    + added.map(term => Group { expiring: [], renewal: [term] })
    + linked(sides, links)
}

fn linked(sides: Sides, links: [Link]) -> List<Group> {
  proved require every link in links {
    sides.expiring.has(link.before) and sides.renewal.has(link.after)
  }

  claim every group in result {
    not group.expiring.is_empty() and not group.renewal.is_empty()
  }

  var groups = List<Group>()
  for link in links { join(edit groups, sides, link.before, link.after) }
  groups
}

// Puts two counterparts in one group, along with all that either was already grouped with.
fn join(edit groups: List<Group>, sides: Sides, before: Term, after: Term) {
  joined = groups.filter(group => group.expiring.has(before) or group.renewal.has(after))
  groups.retain(group => not joined.has(group))
  groups.push(Group {
    expiring: sides.expiring.filter(
      term => term == before or joined.any(it => it.expiring.has(term))
    ),
    renewal: sides.renewal.filter(term => term == after or joined.any(it => it.renewal.has(term))),
  })
}
