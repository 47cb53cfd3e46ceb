// Why every coverage of an exact copy pairs with its own copy.
//
// Pairs are made by name from the largest down. So by the time that a limit comes up, every larger
// coverage has been taken by its copy, and each that has this limit likes a copy best. There are as
// many of those on one side as on the other, so none is left over.
part of counterparts

// `named` are the pairs that are made by name, and `links` are all the counterparts.
proof fn copies_are_counterparts(sides: Sides, items: [Item], named: [Link], links: [Link]) {
  require is_exact_copy(sides, items), is_one_for_one(sides, named)
  require every before in sides.expiring {
    every after in sides.renewal {
      if is_to_a_copy(Link { before, after }, items) { is_settled(Link { before, after }, named) }
    }
  }

  require every link in named { links.has(link) }
  require every link in links {
    joins_coverages(link, sides) and (named.has(link) or is_unhindered(sides, named, link))
  }

  claim have_copies(sides, links, 0) and twins_have_only_copies(sides, links)

  larger_have_copies(sides, items, named, 0)
  prove every link in named { read_the_same(link.before, link.after) }

  // Every twin now has a namesake that lists the same, and so pairs with nothing else.
  prove every link in links {
    if has_twin(sides.expiring, link.before) or has_twin(sides.renewal, link.after) {
      named.has(link)
    }
  }

  prove every link in named {
    if has_twin(sides.expiring, link.before) { has_twin(sides.renewal, link.after) }
  }
}

// What `namesakes` claims, as far as it bears on copies.
spec fn is_greedy(sides: Sides, named: [Link]) -> Bool {
  is_one_for_one(sides, named) and every before in sides.expiring {
    every after in sides.renewal {
      if before.is_coverage() and read_the_same(before, after) {
        is_settled(Link { before, after }, named)
      }
    }
  }
}

spec fn is_one_for_one(sides: Sides, named: [Link]) -> Bool {
  named.all_distinct(link => link.before)
    and named.all_distinct(link => link.after)
    and every link in named { joins_coverages(link, sides) }
}

proof fn larger_have_copies(sides: Sides, items: [Item], named: [Link], least: Int) {
  require is_exact_copy(sides, items), is_greedy(sides, named)
  claim have_copies(sides, named, least)
  decreases max_dollars + 1 - least

  if least <= max_dollars {
    larger_have_copies(sides, items, named, least + 1)
    prove every term in sides.expiring {
      if term.is_coverage() and limit_of(term) == least { has_copy_after(term, named) }
    } by {
      none_is_passed_over(sides, named, term)
      none_is_left_over(sides, named, term)
    }

    prove every term in sides.renewal {
      if term.is_coverage() and limit_of(term) == least { has_copy_before(term, named) }
    } by {
      none_is_passed_over(sides, named, term)  // The renewal's side goes just the same way.
      none_is_left_over(sides, named, term)
    }
  }
}

// Of two copies of a coverage, one from each side, at least one is linked to a copy.
spec fn is_saturated(sides: Sides, named: [Link], model: Term) -> Bool {
  every before in sides.expiring {
    every after in sides.renewal {
      if read_the_same(before, model) and read_the_same(after, model) {
        has_copy_after(before, named) or has_copy_before(after, named)
      }
    }
  }
}

// Only a link to something larger could keep two copies apart, and all that's larger is taken.
proof fn none_is_passed_over(sides: Sides, named: [Link], model: Term) {
  require model.is_coverage(), is_greedy(sides, named)
  require have_copies(sides, named, limit_of(model) + 1)
  claim is_saturated(sides, named, model)
}

// If one copy were left over, all those on the other side would be linked, and so would be fewer.
proof fn none_is_left_over(sides: Sides, named: [Link], model: Term) {
  require is_one_for_one(sides, named), is_saturated(sides, named, model)
  require sides.expiring.count(it => read_the_same(it, model))
    == sides.renewal.count(it => read_the_same(it, model))
  claim every term in sides.expiring {
    if read_the_same(term, model) { has_copy_after(term, named) }
  }

  claim every term in sides.renewal {
    if read_the_same(term, model) { has_copy_before(term, named) }
  }

  befores = sides.expiring.filter(it => read_the_same(it, model))
  afters = sides.renewal.filter(it => read_the_same(it, model))
  links = named.filter(it => read_the_same(it.before, model) and read_the_same(it.after, model))
  both_are_used_up(befores, afters, links.map(it => it.before), links.map(it => it.after))
}

// Of two equally long lists, as many are taken from each. If that's all of one, it's all of both.
proof fn both_are_used_up(a: [Term], b: [Term], from_a: [Term], from_b: [Term]) {
  require a.size == b.size, from_a.size == from_b.size
  require a.all_distinct(it => it), b.all_distinct(it => it)
  require from_a.all_distinct(it => it), from_b.all_distinct(it => it)
  require from_a.all(it => a.has(it)), from_b.all(it => b.has(it))
  require a.all(it => from_a.has(it)) or b.all(it => from_b.has(it))
  claim a.all(it => from_a.has(it)) and b.all(it => from_b.has(it))

  if a.all(it => from_a.has(it)) {
    pigeonhole(a, it => it, from_a)
  } else {
    pigeonhole(b, it => it, from_b)
  }

  pigeonhole(from_a, it => it, a)
  pigeonhole(from_b, it => it, b)
}
