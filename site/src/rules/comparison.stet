// All that a broker enters and decides for one client. Everything else is worked out from it.
import json { Json }
import unicode
import ./causes { Cause }
import ./cuts { Cut }
import ./falls { Fall }
import ./money { Dollars }
import ./own_loss { OwnLoss }
import ./policy { Endorsement, Policy, is_in_force }
import ./stricter { Reach }
import ./terms { Id, Item, Percent, Peril, Term, list_the_same }
import ./trial { Side, Sides }

// An endorsement that the insurer will attach to the renewal for an extra premium.
pub data PricedOption { endorsement: Endorsement, price: Dollars, is_chosen: Bool = false }

pub fn PricedOption.id(self) -> Id { @endorsement.id }

// Options that replace the same term are alternatives, such as two sizes of flood limit. So are
// options that add the same coverage, since only the larger would pay.
pub fn PricedOption.is_alternative_to(self, other: PricedOption) -> Bool {
  claim result == are_alternatives(@endorsement, other.endorsement)

  @id() != other.id() and (@replaces_same_term_as(other) or @adds_same_coverage_as(other))
}

spec fn are_alternatives(one: Endorsement, other: Endorsement) -> Bool {
  opaque
  one.id != other.id
    and ((any id in one.deletes { other.deletes.has(id) }) or any a in one.adds {
      any b in other.adds {
        a.rule is :coverage(_)
          and b.rule is :coverage(_)
          and unicode.name_key(a.name) == unicode.name_key(b.name)
          and list_the_same(a.scope, b.scope)
      }
    })
}

spec fn pays_for_alternatives(options: [PricedOption]) -> Bool {
  any a in options {
    any b in options {
      a.is_chosen and b.is_chosen and are_alternatives(a.endorsement, b.endorsement)
    }
  }
}

fn PricedOption.replaces_same_term_as(self, other: PricedOption) -> Bool {
  @endorsement.deletes.any(id => other.endorsement.deletes.has(id))
}

fn PricedOption.adds_same_coverage_as(self, other: PricedOption) -> Bool {
  @endorsement.adds.any(
    a => other.endorsement.adds.any(
      b => a.is_coverage()
        and b.is_coverage()
        and a.scope.lists_same_as(b.scope)
        and unicode.name_key(a.name) == unicode.name_key(b.name)
    )
  )
}

// A cut as it stood when the broker accepted it.
pub data Acceptance {
  cause: Cause,
  term: Id,
  perils: List<Peril>,
  items: List<Id>,
  shortfall: Int,
  fall: Fall? = none,
  percent: Percent = 0,
  reach: Reach? = none,
}

fn Acceptance.is_about(self, cut: Cut) -> Bool { @cause == cut.cause() and @term == cut.term.id }

// One that was given while the coverage could pay has no fall, and can only go by the example.
fn Acceptance.allows_fall_of(self, cut: Cut) -> Bool {
  fall = cut.fall() else return true
  accepted = @fall else return cut.example is not none
  fall.to >= accepted.to and fall.by <= accepted.by
}

// A clause may cost nothing today, so its example isn't enough to go by.
fn Acceptance.allows_clause_of(self, cut: Cut) -> Bool {
  if cut.term.requires() > @percent { return false }
  reach = cut.reach() else return true
  accepted = @reach else return false
  reach.perils.all(peril => accepted.perils.has(peril))
    and reach.items.all(item => accepted.items.has(item))
}

pub data Comparison {
  client: Text = "",
  broker: Text = "",
  advice: Text = "",
  items: List<Item> = [],
  expiring: Policy,
  renewal: Policy,
  options: List<PricedOption> = [],
  accepted: List<Acceptance> = [],
  own_losses: List<OwnLoss> = [],
}

pub Comparison is Json

pub fn Comparison.blank() -> Comparison { Comparison { expiring: Policy {}, renewal: Policy {} } }

// One coverage on either side is enough, since it has to be shown as removed or added.
pub fn Comparison.is_ready(self) -> Bool {
  claim result
    == (@as_chosen().expiring.any(term => term.rule is :coverage(_))
      or @as_chosen().renewal.any(term => term.rule is :coverage(_)))

  sides = @as_chosen()
  (sides.expiring + sides.renewal).any(term => term.is_coverage())
}

pub fn Comparison.policy(self, side: Side) -> edit Policy {
  if side == :expiring { @expiring } else { @renewal }
}

// The parts of a comparison that can be any text.
pub type Words = client | broker | advice | insurer(Side)

pub fn Comparison.words(self, which: Words) -> edit Text {
  match which {
    :client => @client
    :broker => @broker
    :advice => @advice
    :insurer(side) => @policy(side).insurer
  }
}

// Every term that's written anywhere, whether or not it's in force.
pub fn Comparison.all_terms(self) -> List<Term> {
  @expiring.written() + @renewal.written() + @options.flat_map(option => option.endorsement.adds)
}

// A loss with no damage left is kept, in case its items can suffer that peril again.
pub fn Comparison.own_losses_in_report(self) -> List<OwnLoss> {
  @own_losses.filter(own => not own.to_loss(@items).damages.is_empty())
}

pub fn Comparison.chosen_options(self) -> List<PricedOption> {
  @options.filter(option => option.is_chosen)
}

pub fn Comparison.options_price(self) -> Int { @chosen_options().sum(option => option.price) }

pub fn Comparison.renewal_premium(self) -> Int {
  claim result == @renewal.premium + @options.sum(it => if it.is_chosen { it.price } else { 0 })

  @renewal.premium + @options_price()
}

pub fn Comparison.as_quoted(self) -> Sides {
  claim result.expiring == @expiring.in_force() and result.renewal == @renewal.in_force()

  @with_options([])
}

pub fn Comparison.as_chosen(self) -> Sides {
  claim result.expiring == @expiring.in_force()

  // A chosen option counts as an endorsement of the renewal, and any other counts for nothing.
  claim every term: Term {
    result.renewal.has(term) == is_in_force(
      term,
      @renewal.terms,
      @renewal.endorsements
        + @options.filter(option => option.is_chosen).map(option => option.endorsement),
    )
  }

  @with_options(@chosen_options())
}

pub fn Comparison.with_options(self, options: [PricedOption]) -> Sides {
  endorsements = @renewal.endorsements + options.map(option => option.endorsement)
  Sides { expiring: @expiring.in_force(), renewal: Policy { ..@renewal, endorsements }.in_force() }
}

pub fn Comparison.has_chosen_alternatives(self) -> Bool {
  claim result == pays_for_alternatives(@options)

  @options.any(a => @options.any(b => a.is_chosen and b.is_chosen and a.is_alternative_to(b)))
}

pub fn Comparison.replaces_a_term_twice(self) -> Bool {
  chosen = @chosen_options()
  chosen.any(a => chosen.any(b => a.id() != b.id() and a.replaces_same_term_as(b)))
}

// Of chosen alternatives this keeps the dearer, or the first entered if they cost the same.
pub fn Comparison.drop_cheaper_alternatives(edit self) {
  for id in @chosen_options().sorted_by(option => -option.price).map(option => option.id()) {
    if @options.any(option => option.id() == id and option.is_chosen) { @choose(id, true) }
  }
}

// Choosing an option drops its alternatives, so that the client never pays for both.
pub fn Comparison.choose(edit self, id: Id, is_chosen: Bool) {
  claim if (old @options).all_distinct(it => it.id()) and not pays_for_alternatives(old @options) {
    not pays_for_alternatives(@options)
  }

  claim every option in @options {
    if option.id() == id { option.is_chosen == is_chosen }
  }

  // Nothing else is dropped, as when an option that isn't chosen is edited.
  claim @options.size == old @options.size
  claim every at, was in old @options {
    is_replaced =
      is_chosen and (old @options).any(it => it.id() == id and was.is_alternative_to(it))
    if was.id() != id and not is_replaced { @options[at] == was }
  }

  picked = copy (@options.first_where(option => option.id() == id) else return)
  prove every option in @options {
    are_alternatives(option.endorsement, picked.endorsement)
      == are_alternatives(picked.endorsement, option.endorsement)
  }

  for edit option in @options {
    if option.id() == id {
      option.is_chosen = is_chosen
    } else if is_chosen and option.is_alternative_to(picked) {
      option.is_chosen = false
    }
  }

  prove every at, option in @options {
    option.endorsement == (old @options)[at].endorsement
      and if option.is_chosen and option.id() != id {
        (old @options)[at].is_chosen
          and not (is_chosen and are_alternatives(option.endorsement, picked.endorsement))
      }
  }
}

// An acceptance lapses if a later edit makes the cut deeper, or spreads it to more perils or items.
pub fn Comparison.has_accepted(self, cut: Cut) -> Bool {
  // No coinsurance counts as accepted at a higher percentage than the broker saw.
  claim if result and cut.term.rule is :coinsurance(percent) {
    @accepted.any(it => it.term == cut.term.id and it.percent >= percent)
  }

  @accepted.any(
    it => it.is_about(cut)
      and cut.shortfall <= it.shortfall
      and it.allows_fall_of(cut)
      and it.allows_clause_of(cut)
      and cut.perils.all(peril => it.perils.has(peril))
      and cut.items.all(item => it.items.has(item))
  )
}

pub fn Comparison.accept(edit self, cut: Cut) {
  @reopen(cut)
  @accepted.push(Acceptance {
    cause: cut.cause(),
    term: cut.term.id,
    perils: cut.perils,
    items: cut.items,
    shortfall: cut.shortfall,
    fall: cut.fall(),
    percent: cut.term.requires(),
    reach: cut.reach(),
  })
}

pub fn Comparison.reopen(edit self, cut: Cut) { @accepted.retain(it => not it.is_about(cut)) }
