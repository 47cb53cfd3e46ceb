// Sets each item's destruction under one policy beside the other, before any loss is tried. The
// search reads from that which items a term governs.
import ./alike { group_alike }
import ./assessment { Assessment, assess }
import ./clauses { percent_required }
import ./counterparts { Link }
import ./deductibles { contenders_for }
import ./falls { PenalizingFall, penalizing_falls }
import ./loss { Damage, Event }
import ./terms { Id, Item, Peril, Term }
import ./trial { Sides }

// All that one peril can destroy. It stands for all of `perils`, which are settled alike.
pub data Exposure { whole: Event, perils: List<Peril>, stakes: List<Stake> }

// The destruction of one item, `before` under the expiring policy and `after` under the renewal.
pub data Stake {
  peril: Peril,
  before: Assessment,
  after: Assessment,
  contenders_before: List<Id>,
  contenders_after: List<Id>,
  is_orphaned: Bool,
  is_inherited: Bool,
  // The falls in limits that have made its coinsurance penalty larger.
  falls: List<PenalizingFall>,
  is_penalized: Bool,
}

pub fn Exposure.damages(self, is_wanted: fn(Stake) -> Bool) -> List<Damage> {
  @stakes.filter_map(stake => if is_wanted(stake) { stake.after.damage } else { none })
}

pub fn exposures_of(sides: Sides, items: [Item], removed: [Term], links: [Link]) -> List<Exposure> {
  fallen = links.filter(link => not link.after.is_as_large_as(link.before))
  group_alike(sides, Peril.all.map(peril => Event(peril, items))).map(group => Exposure {
    whole: group.event,
    perils: group.perils,
    stakes: group.event.ceilings.map(
      damage => stake_in(group.event, damage, sides, removed, fallen)
    ),
  })
}

fn stake_in(whole: Event, damage: Damage, sides: Sides, removed: [Term], fallen: [Link]) -> Stake {
  Event { peril, items, .. } = whole
  before = assess(sides.expiring, items, peril, damage)
  after = assess(sides.renewal, items, peril, damage)
  falls = penalizing_falls(sides, items, fallen, peril, before, after)
  Stake {
    peril,
    before,
    after,
    contenders_before: contenders_for(before, sides.expiring, peril),
    contenders_after: contenders_for(after, sides.renewal, peril),
    is_orphaned: is_orphaned(before, after, removed, sides.renewal),
    is_inherited: is_inherited(before, after, removed, fallen),
    is_penalized: is_penalized(before, after, falls, sides, peril),
    falls,
  }
}

// The coverage that paid for it is removed, and none as large pays in its place.
fn is_orphaned(before: Assessment, after: Assessment, removed: [Term], renewal: [Term]) -> Bool {
  lost = removed.first_where(term => before.cover == :under(term.id)) else return false
  not renewal.any(heir => after.cover == :under(heir.id) and heir.is_as_large_as(lost))
}

// The coverage that paid for it is removed, and one whose limit hasn't fallen pays in its place.
fn is_inherited(before: Assessment, after: Assessment, removed: [Term], fallen: [Link]) -> Bool {
  removed.any(term => before.cover == :under(term.id))
    and after.is_covered()
    and not fallen.any(link => after.cover == :under(link.after.id))
}

// Its coinsurance penalty has grown, and not just because a limit fell.
fn is_penalized(
  before: Assessment,
  after: Assessment,
  falls: [PenalizingFall],
  sides: Sides,
  peril: Peril,
) -> Bool {
  if not after.is_penalized_more_than(before) { return false }
  item = after.damage.item
  falls.is_empty()
    or percent_required(sides.renewal, peril, item) > percent_required(sides.expiring, peril, item)
}
