// Sets out the two policies' coverages in rows, each with its counterparts.
import ./counterparts {
  Link, counterparts, has_copy_after, have_copies, is_exact_copy, is_exclusive, joins_coverages,
  read_the_same, twins_have_only_copies,
}
import ./terms { Item, Term, limit_of }
import ./trial { Sides }
import ./twins { has_twin }

// Coverages that stand for each other. One side is empty for a coverage with no counterpart.
pub data Group { expiring: List<Term>, renewal: List<Term> }

pub table Pairing | label: Str {
  removed         | "Removed"
  added           | "Added"
  merged          | "Merged"
  split           | "Split"
  regrouped       | "Regrouped"
  rescoped        | "Scope changed"
  lowered         | "Lower limit"
  raised          | "Higher limit"
  renamed         | "Renamed"
  unchanged       | "Unchanged"
}

pub fn Group.pairing(self) -> Pairing {
  claim (result == :removed) == @renewal.is_empty()
  claim (result == :added) == (@expiring.is_empty() and not @renewal.is_empty())
  claim (result == :unchanged)
    == (@expiring.size == 1
      and @renewal.size == 1
      and @expiring[0].name == @renewal[0].name
      and @expiring[0].scope == @renewal[0].scope
      and limit_of(@expiring[0]) == limit_of(@renewal[0]))

  match (@expiring.size, @renewal.size) {
    (_, 0) => :removed
    (0, _) => :added
    (1, 1) => one_for_one(@expiring[0], @renewal[0])
    (_, 1) => :merged
    (1, _) => :split
    else => :regrouped
  }
}

fn one_for_one(before: Term, after: Term) -> Pairing {
  if before.scope != after.scope { return :rescoped }
  if total_limit([after]) < total_limit([before]) { return :lowered }
  if total_limit([after]) > total_limit([before]) { return :raised }
  if before.name == after.name { :unchanged } else { :renamed }
}

pub fn total_limit(coverages: [Term]) -> Int { coverages.sum(term => term.limit() else 0) }

pub fn removed_coverages(sides: Sides, items: [Item]) -> List<Term> {
  links = counterparts(sides, items)
  sides.expiring.filter(term => is_removed(links, term))
}

pub fn added_coverages(sides: Sides, items: [Item]) -> List<Term> {
  links = counterparts(sides, items)
  sides.renewal.filter(term => is_added(links, term))
}

pub fn is_removed(links: [Link], before: Term) -> Bool {
  before.is_coverage() and not links.any(link => link.before == before)
}

fn is_added(links: [Link], after: Term) -> Bool {
  after.is_coverage() and not links.any(link => link.after == after)
}

// Lists the removed coverages first, then the added ones, and then the rest.
pub fn pair(sides: Sides, items: [Item]) -> List<Group> {
  claim sets_apart(sides, counterparts(sides, items), result)
  claim keeps_together(sides, counterparts(sides, items), result)

  // When the renewal is an exact copy, nothing is removed or added, and twins are Unchanged.
  claim if is_exact_copy(sides, items) {
    every group in result {
      not group.expiring.is_empty() and not group.renewal.is_empty()
    }
  }

  claim if is_exact_copy(sides, items) {
    every group in result {
      every term in group.expiring {
        if has_twin(sides.expiring, term) { group.pairing() == :unchanged }
      }
    }
  }

  links = counterparts(sides, items)
  groups = grouped(sides, links)
  prove if is_exact_copy(sides, items) {
    every group in groups {
      not group.expiring.is_empty() and not group.renewal.is_empty()
    } and every group in groups { shows_twins_unchanged(group, sides) }
  } by {
    copies_share_rows(sides, links, groups)
  }

  groups
}

fn grouped(sides: Sides, links: [Link]) -> List<Group> {
  proved require every link in links { joins_coverages(link, sides) }
  claim sets_apart(sides, links, result) and keeps_together(sides, links, result)

  removed = sides.expiring.filter(term => is_removed(links, term))
  added = sides.renewal.filter(term => is_added(links, term))
  removed.map(term => Group { expiring: [term], renewal: [] })
    + added.map(term => Group { expiring: [], renewal: [term] })
    + linked(sides, links)
}

// A coverage stands alone exactly when it has no counterpart, whatever its limit.
spec fn sets_apart(sides: Sides, links: [Link], groups: [Group]) -> Bool {
  (every before in sides.expiring {
    if before.is_coverage() {
      groups.any(group => group.renewal.is_empty() and group.expiring.has(before))
        == every link in links { link.before != before }
    }
  })
    and (every after in sides.renewal {
      if after.is_coverage() {
        groups.any(group => group.expiring.is_empty() and group.renewal.has(after))
          == every link in links { link.after != after }
      }
    })
}

// A row has only the policies' coverages. Counterparts are in the same row, and two that have no
// others have it to themselves.
spec fn keeps_together(sides: Sides, links: [Link], groups: [Group]) -> Bool {
  (every group in groups {
    is_drawn_from(group, sides) and not (group.expiring.is_empty() and group.renewal.is_empty())
  })
    and (every link in links {
      is_together(link, groups) and if is_exclusive(link, links) { is_by_itself(link, groups) }
    })
}

spec fn shows_twins_unchanged(group: Group, sides: Sides) -> Bool {
  every term in group.expiring {
    if has_twin(sides.expiring, term) {
      group.expiring == [term] and group.renewal.size == 1 and read_the_same(term, group.renewal[0])
    }
  }
}

spec fn is_together(link: Link, groups: [Group]) -> Bool {
  any group in groups {
    group.expiring.has(link.before) and group.renewal.has(link.after)
  }
}

spec fn is_by_itself(link: Link, groups: [Group]) -> Bool {
  every group in groups {
    if group.expiring.has(link.before) or group.renewal.has(link.after) {
      group.expiring == [link.before] and group.renewal == [link.after]
    }
  }
}

spec fn is_drawn_from(group: Group, sides: Sides) -> Bool {
  group.expiring.all(term => sides.expiring.has(term) and term.is_coverage())
    and group.renewal.all(term => sides.renewal.has(term) and term.is_coverage())
}

fn linked(sides: Sides, links: [Link]) -> List<Group> {
  proved require every link in links { joins_coverages(link, sides) }

  claim every group in result {
    not group.expiring.is_empty() and not group.renewal.is_empty()
  }

  claim every group in result { is_drawn_from(group, sides) }
  claim every link in links { is_together(link, result) }
  claim every link in links {
    if is_exclusive(link, links) { is_by_itself(link, result) }
  }

  var groups = List<Group>()
  for link in links { join(edit groups, sides, link) }
  groups
}

// Puts two counterparts in one group, along with all that either was already grouped with.
fn join(edit groups: List<Group>, sides: Sides, link: Link) {
  proved require joins_coverages(link, sides)
  proved require every group in groups { is_drawn_from(group, sides) }
  claim every group in groups { is_drawn_from(group, sides) }
  claim every group in groups {
    (old groups).has(group) or (not group.expiring.is_empty() and not group.renewal.is_empty())
  }

  claim is_together(link, groups)
  claim every other: Link {
    if is_together(other, old groups) { is_together(other, groups) }
  }

  claim every other: Link {
    if is_by_itself(other, old groups)
        and (other.before == link.before) == (other.after == link.after) {
      is_by_itself(other, groups)
    }
  }

  Link { before, after } = link
  joined = groups.filter(group => group.expiring.has(before) or group.renewal.has(after))
  groups.retain(group => not joined.has(group))
  group = Group {
    expiring: sides.expiring.filter(
      term => term == before or joined.any(it => it.expiring.has(term))
    ),
    renewal: sides.renewal.filter(term => term == after or joined.any(it => it.renewal.has(term))),
  }

  proof is_one_term(group.expiring, before)
  proof is_one_term(group.renewal, after)
  groups.push(group)
}

proof fn is_one_term(terms: [Term], term: Term) {
  require terms.all_distinct(it => it.id), terms.has(term)

  claim if terms.all(it => it == term) { terms == [term] }
}

proof fn copies_share_rows(sides: Sides, links: [Link], groups: [Group]) {
  require have_copies(sides, links, 0), twins_have_only_copies(sides, links)
  require sets_apart(sides, links, groups), keeps_together(sides, links, groups)
  claim every group in groups {
    not group.expiring.is_empty() and not group.renewal.is_empty()
  }

  claim every group in groups { shows_twins_unchanged(group, sides) }

  prove every group in groups {
    every term in group.expiring { has_copy_after(term, links) and not group.renewal.is_empty() }
  }

  prove every group in groups {
    not group.expiring.is_empty() and not group.renewal.is_empty()
  } by {
    if group.expiring.is_empty() { prove group.renewal.has(group.renewal[0]) }
  }
}
