// Decides which coverages stand for each other, by what they answer for. That can't tell twins
// apart, so they go by their names first.
import unicode
import ./money { max_dollars }
import ./precedence { cover_for }
import ./terms { Id, Item, Peril, Term, limit_of, list_the_same }
import ./trial { Sides }
import ./twins { are_twins, has_twin, is_idle_twin }

part proofs/exact_copy

// A coverage of the expiring policy, and a counterpart of it in the renewal.
pub data Link { before: Term, after: Term }

pub fn counterparts(sides: Sides, items: [Item]) -> List<Link> {
  claim every link in result {
    link.before.is_coverage()
      and link.after.is_coverage()
      and items.any(
        item => link.before.scope.has_item(item.id) and link.after.scope.has_item(item.id)
      )
  }

  // A coverage is never hidden behind one that's of no use for any loss that it could have paid,
  // unless that one lists the same or has its name.
  claim every link in result {
    list_the_same(link.before.scope, link.after.scope)
      or are_namesakes(items, link.before, link.after)
      or any item in items {
        any peril: Peril {
          (item.perils == [] or item.perils.has(peril))
            and link.before.scope.has(peril, item.id)
            and link.after.scope.has(peril, item.id)
        }
      }
  }

  // Twins never share a counterpart, so one can't be dropped or added under cover of another.
  claim every a in result {
    every b in result {
      if a != b and (a.before == b.before or a.after == b.after) {
        not (list_the_same(a.before.scope, b.before.scope)
          and list_the_same(a.after.scope, b.after.scope))
      }
    }
  }

  // Two coverages that have no twins pair just by what they answer for.
  claim every before in sides.expiring {
    every after in sides.renewal {
      if not has_twin(sides.expiring, before) and not has_twin(sides.renewal, after) {
        result.any(link => link.before == before and link.after == after)
          == stand_for_each_other(sides, items, before, after)
      }
    }
  }

  claim follow_the_rule(sides, items, namesakes(sides, items, all_links(sides)), result)
  claim every link in result {
    sides.expiring.has(link.before) and sides.renewal.has(link.after)
  }

  // In an exact copy every coverage pairs with its own copy, and a twin with nothing else.
  claim if is_exact_copy(sides, items) { have_copies(sides, result, 0) }
  claim if is_exact_copy(sides, items) { twins_have_only_copies(sides, result) }

  all = all_links(sides)
  named = namesakes(sides, items, all)
  prove every link in named {
    sides.expiring.has(link.before) and sides.renewal.has(link.after)
  }

  links = all.filter(link => named.has(link) or pairs_unnamed(sides, items, named, link))
  prove follow_the_rule(sides, items, named, links)
  prove every before in sides.expiring {
    every after in sides.renewal {
      if not has_twin(sides.expiring, before) and not has_twin(sides.renewal, after) {
        links.any(link => link.before == before and link.after == after)
          == stand_for_each_other(sides, items, before, after)
      }
    }
  } by {
    prove is_unhindered(sides, named, Link { before, after })
    prove all.has(Link { before, after })
    prove links.has(Link { before, after }) == stand_for_each_other(sides, items, before, after)
  }

  prove every link in links {
    sides.expiring.has(link.before) and sides.renewal.has(link.after)
  }

  prove every link in links { link.before.is_coverage() and link.after.is_coverage() }

  // Of two twins on one counterpart, both can't be its namesake, and both can't be the one that
  // pays.
  prove every a in links {
    every b in links {
      if a.after == b.after and a.before != b.before {
        not list_the_same(a.before.scope, b.before.scope)
      }
    }
  } by {
    one_twin_pays(sides.expiring, a.before, b.before)
  }

  prove every a in links {
    every b in links {
      if a.before == b.before and a.after != b.after {
        not list_the_same(a.after.scope, b.after.scope)
      }
    }
  } by {
    one_twin_pays(sides.renewal, a.after, b.after)
  }

  prove if is_exact_copy(sides, items) {
    have_copies(sides, links, 0) and twins_have_only_copies(sides, links)
  } by {
    copies_are_counterparts(sides, items, named, links)
  }

  links
}

// Twins pair by name first. Beyond that, only those that pay pair as other coverages do.
spec fn follow_the_rule(sides: Sides, items: [Item], named: [Link], links: [Link]) -> Bool {
  every before in sides.expiring {
    every after in sides.renewal {
      link = Link { before, after }
      links.has(link)
        == (named.has(link)
          or (stand_for_each_other(sides, items, before, after)
            and is_unhindered(sides, named, link)))
    }
  }
}

fn all_links(sides: Sides) -> List<Link> {
  claim every link in result {
    sides.expiring.has(link.before) and sides.renewal.has(link.after)
  }

  claim every before in sides.expiring {
    every after in sides.renewal { result.has(Link { before, after }) }
  }

  sides.expiring.flat_map(before => sides.renewal.map(after => Link { before, after }))
}

// Each pays for the same damage that one of the client's items can suffer, or they list the very
// same.
spec fn stand_for_each_other(sides: Sides, items: [Item], before: Term, after: Term) -> Bool {
  before.rule is :coverage(_) and after.rule is :coverage(_) and any item in items {
    (list_the_same(before.scope, after.scope) and before.scope.has_item(item.id))
      or any peril: Peril {
        item.is_at_risk_from(peril)
          and cover_for(sides.expiring, peril, item.id) == :under(before.id)
          and cover_for(sides.renewal, peril, item.id) == :under(after.id)
      }
  }
}

proof fn one_twin_pays(terms: [Term], a: Term, b: Term) {
  claim if a != b and a.is_coverage() and b.is_coverage() and list_the_same(a.scope, b.scope) {
    are_twins(a, b) and are_twins(b, a)
  }

  claim if terms.has(a) and terms.has(b) and are_twins(a, b) {
    has_twin(terms, a) and has_twin(terms, b) and (is_idle_twin(terms, a) or is_idle_twin(terms, b))
  }
}

// Pairs coverages of the same name one for one, from the largest down.
fn namesakes(sides: Sides, items: [Item], all: [Link]) -> List<Link> {
  claim every link in result { all.has(link) and may_pair_by_name(sides, items, link) }
  claim result.all_distinct(link => link.before) and result.all_distinct(link => link.after)

  // Namesakes are only left apart if one of them has paired with another that's at least as good.
  claim every link in all {
    if may_pair_by_name(sides, items, link) { is_settled(link, result) }
  }

  claim every link in all {
    if is_to_a_copy(link, items) { is_settled(link, result) }
  }

  candidates = all.filter(link => may_pair_by_name(sides, items, link))
  in_turn = candidates.sorted_by(it => it.precedence())
  var named = List<Link>()
  for done, link in in_turn {
    invariant every it in named { in_turn[..done].has(it) }
    invariant every it in in_turn[..done] { is_settled(it, named) }

    if not named.any(it => it.before == link.before or it.after == link.after) { named.push(link) }
  }

  named
}

spec fn is_settled(link: Link, named: [Link]) -> Bool {
  any rival in named {
    (rival.before == link.before or rival.after == link.after) and is_as_good(rival, link)
  }
}

// The larger limits are better, and then having the same scope, and then the same spelling.
spec fn is_as_good(a: Link, b: Link) -> Bool {
  if limit_of(a.before) != limit_of(b.before) {
    limit_of(a.before) > limit_of(b.before)
  } else if limit_of(a.after) != limit_of(b.after) {
    limit_of(a.after) > limit_of(b.after)
  } else if (a.before.scope == a.after.scope) != (b.before.scope == b.after.scope) {
    a.before.scope == a.after.scope
  } else {
    a.before.name == a.after.name or b.before.name != b.after.name
  }
}

// Names never join two coverages that have no twins. But if those pair anyway, they take their turn
// here too, so that a smaller twin of that name can't hide behind one of them.
fn may_pair_by_name(sides: Sides, items: [Item], link: Link) -> Bool {
  claim if is_to_a_copy(link, items) { result }
  claim if sides.expiring.has(link.before) and sides.renewal.has(link.after) {
    result
      == (are_namesakes(items, link.before, link.after)
        and (has_twin(sides.expiring, link.before)
          or has_twin(sides.renewal, link.after)
          or stand_for_each_other(sides, items, link.before, link.after)))
  }

  are_namesakes(items, link.before, link.after)
    and (has_twin(sides.expiring, link.before)
      or has_twin(sides.renewal, link.after)
      or answer_alike(sides, items, link.before, link.after))
}

pub fn are_namesakes(items: [Item], before: Term, after: Term) -> Bool {
  claim result
    == (before.rule is :coverage(_)
      and after.rule is :coverage(_)
      and unicode.name_key(before.name) == unicode.name_key(after.name)
      and any item in items {
        before.scope.has_item(item.id) and after.scope.has_item(item.id)
      })

  cover_an_item_in_common(items, before, after)
    and unicode.name_key(before.name) == unicode.name_key(after.name)
}

// Of equally large pairs the most alike comes first, so that a coverage finds its own copy.
fn Link.precedence(self) -> (Int, Int, Bool, Bool) {
  claim result.0 == -limit_of(@before) and result.1 == -limit_of(@after)

  (
    -(@before.limit() else 0),
    -(@after.limit() else 0),
    @before.scope != @after.scope,
    @before.name != @after.name,
  )
}

// A twin is hindered by having a namesake that lists the same, or by not being the one that pays.
// And no coverage can pair with its own twin's namesake.
spec fn is_unhindered(sides: Sides, named: [Link], link: Link) -> Bool {
  not is_idle_twin(sides.expiring, link.before)
    and not is_idle_twin(sides.renewal, link.after)
    and every other in named {
      is_kept = list_the_same(other.before.scope, other.after.scope)
      not (is_kept and other.before == link.before and has_twin(sides.expiring, link.before))
        and not (is_kept and other.after == link.after and has_twin(sides.renewal, link.after))
        and not (other.after == link.after and are_twins(other.before, link.before))
        and not (other.before == link.before and are_twins(other.after, link.after))
    }
}

// Coverages otherwise pair by what they answer for, though never with their own twin's namesake.
fn pairs_unnamed(sides: Sides, items: [Item], named: [Link], link: Link) -> Bool {
  claim result
    == (answer_alike(sides, items, link.before, link.after) and is_unhindered(sides, named, link))

  Link { before, after } = link
  answer_alike(sides, items, before, after)
    and is_free(sides.expiring, before, named.any(it => it.before == before and it.keeps_scope()))
    and is_free(sides.renewal, after, named.any(it => it.after == after and it.keeps_scope()))
    and not named.any(it => it.after == after and are_twins(it.before, before))
    and not named.any(it => it.before == before and are_twins(it.after, after))
}

fn Link.keeps_scope(self) -> Bool { @before.scope.lists_same_as(@after.scope) }

// A twin only pairs by what it answers for if it's the one that pays, and has no namesake that
// lists the same.
fn is_free(terms: [Term], term: Term, is_kept: Bool) -> Bool {
  not has_twin(terms, term) or not (is_kept or is_idle_twin(terms, term))
}

// Whether each is the one that answers for the same damage. So a small coverage isn't lost inside a
// broad one that names its item but excludes its peril. Coverages with the very same scope count
// too, even if an exclusion keeps one from ever answering.
fn answer_alike(sides: Sides, items: [Item], before: Term, after: Term) -> Bool {
  claim if sides.expiring.has(before) and sides.renewal.has(after) {
    result == stand_for_each_other(sides, items, before, after)
  }

  claim if result { cover_an_item_in_common(items, before, after) }
  claim if is_to_a_copy(Link { before, after }, items) { result }

  if not before.is_coverage() or not after.is_coverage() { return false }
  if before.scope.lists_same_as(after.scope) {
    return cover_an_item_in_common(items, before, after)
  }

  items.any(
    item => Peril.all.any(
      peril => item.is_at_risk_from(peril)
        and before.scope.has(peril, item.id)
        and after.scope.has(peril, item.id)
        and both_answer(sides, peril, item.id, before, after)
    )
  )
}

fn cover_an_item_in_common(items: [Item], before: Term, after: Term) -> Bool {
  before.is_coverage()
    and after.is_coverage()
    and items.any(item => before.scope.has_item(item.id) and after.scope.has_item(item.id))
}

fn both_answer(sides: Sides, peril: Peril, item: Id, before: Term, after: Term) -> Bool {
  cover_for(sides.expiring, peril, item) == :under(before.id)
    and cover_for(sides.renewal, peril, item) == :under(after.id)
}

pub spec fn joins_coverages(link: Link, sides: Sides) -> Bool {
  sides.expiring.has(link.before)
    and sides.renewal.has(link.after)
    and link.before.is_coverage()
    and link.after.is_coverage()
}

// Whether two coverages are each other's only counterpart.
pub spec fn is_exclusive(link: Link, links: [Link]) -> Bool {
  every other in links { (other.before == link.before) == (other.after == link.after) }
}

// The copy may have been typed in again, with other ids and in another order. Each coverage has to
// be on one of the client's items, as the form makes sure that it is.
pub spec fn is_exact_copy(sides: Sides, items: [Item]) -> Bool {
  (every term in sides.expiring { is_matched(term, sides, items) })
    and (every term in sides.renewal { is_matched(term, sides, items) })
}

// Starting from a copy of the expiring terms gives one.
pub proof fn same_terms_are_a_copy(sides: Sides, items: [Item]) {
  require sides.renewal == sides.expiring
  require every term in sides.expiring {
    if term.is_coverage() {
      any item in items { term.scope.has_item(item.id) }
    }
  }

  claim is_exact_copy(sides, items)
}

spec fn is_matched(term: Term, sides: Sides, items: [Item]) -> Bool {
  if term.rule is :coverage(_) {
    sides.expiring.count(it => read_the_same(it, term))
        == sides.renewal.count(it => read_the_same(it, term))
      and any item in items { term.scope.has_item(item.id) }
  } else {
    true
  }
}

pub spec fn read_the_same(a: Term, b: Term) -> Bool {
  a.name == b.name and a.rule == b.rule and a.scope == b.scope
}

pub spec fn has_copy_after(before: Term, links: [Link]) -> Bool {
  any link in links {
    link.before == before and read_the_same(link.before, link.after)
  }
}

spec fn has_copy_before(after: Term, links: [Link]) -> Bool {
  any link in links {
    link.after == after and read_the_same(link.before, link.after)
  }
}

// Whether each coverage with at least this limit is linked to a copy of itself.
pub spec fn have_copies(sides: Sides, links: [Link], least: Int) -> Bool {
  (every term in sides.expiring {
    if term.is_coverage() and limit_of(term) >= least { has_copy_after(term, links) }
  })
    and (every term in sides.renewal {
      if term.is_coverage() and limit_of(term) >= least { has_copy_before(term, links) }
    })
}

pub spec fn twins_have_only_copies(sides: Sides, links: [Link]) -> Bool {
  every link in links {
    if has_twin(sides.expiring, link.before) {
      read_the_same(link.before, link.after) and is_exclusive(link, links)
    }
  }
}

spec fn is_to_a_copy(link: Link, items: [Item]) -> Bool {
  link.before.is_coverage()
    and read_the_same(link.before, link.after)
    and any item in items { link.before.scope.has_item(item.id) }
}
