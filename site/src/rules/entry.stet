// Reads what's typed in a form, and says what's wrong with it in words that can be shown.
import unicode
import ./money { Dollars, dollars, max_dollars, read_dollars, read_scaled }
import ./terms { Id, Item, Percent, Peril }

pub data Mistake { message: Text }

pub fn read_name(typed: Str, what: Str) -> Text {
  name = unicode.trim(typed)
  if name.is_empty() { fail Mistake { message: "Give the {what} a name." } }
  name
}

pub fn read_sum(typed: Str, what: Str) -> Dollars {
  read_dollars(typed) else fail Mistake {
    message: "Enter the {what} in whole dollars, such as 25,000 or 1.5m, up to {dollars(max_dollars)}.",
  }
}

// Reads a number that may end in a percent sign, and moves its point right by `places`.
pub fn read_percent(typed: Str, places: Size = 0) -> Int? {
  read_scaled(typed.trim().strip_suffix("%") else typed, places)
}

// Turns one choice on or off, and keeps the choices in the order that they're offered.
pub fn toggled<T: Copy + Equal + Owned>(
  offered: [T],
  chosen: [T],
  choice: T,
  is_on: Bool,
) -> List<T> {
  offered.filter(it => if it == choice { is_on } else { chosen.has(it) })
}

pub data ItemEntry {
  id: Id,
  name: Text = "",
  value: Text = "",
  perils: List<Peril> = [],
  depreciation: Text = "",
}

pub fn ItemEntry.of(item: Item) -> ItemEntry {
  ItemEntry {
    id: item.id,
    name: item.name,
    value: dollars(item.value),
    perils: item.perils,
    depreciation: if item.depreciation == 0 { "" } else { "{item.depreciation}" },
  }
}

// Terms and examples show items by name, so no two may share one.
pub fn ItemEntry.read(self, items: [Item]) -> Item {
  name = read_name(@name, "item")
  if items.any(item => item.id != @id and unicode.name_key(item.name) == unicode.name_key(name)) {
    fail Mistake { message: "There's already an item called “{name}”." }
  }

  value = read_sum(@value, "value")
  if value == 0 {
    fail Mistake { message: "An item has to be worth something to be lost." }
  }

  depreciation = read_depreciation(@depreciation) else fail Mistake {
    message: "Enter the depreciation as a whole percentage from 0 to 100, or leave it blank.",
  }

  Item { id: @id, name, value, perils: @perils, depreciation }
}

fn read_depreciation(typed: Str) -> Percent? {
  if typed.is_blank() { 0 } else { Percent.of(try read_percent(typed)) }
}
