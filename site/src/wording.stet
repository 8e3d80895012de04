// Turns of phrase that the page's messages and captions share.
import ./chores { Chore }

// Joins items as in "a, b and c".
pub fn listed(items: [Text], last_link: Str = "and") -> Text {
  if items.size < 2 { return items.join("") }
  "{items[..items.size - 1].join(", ")} {last_link} {items[items.size - 1]}"
}

pub fn doings(chores: [Chore]) -> Text { listed(chores.map(chore => "{chore.doing}")) }

pub fn kilograms(grams: Int) -> Text { "{(F64(grams) / 1000.0).to_fixed(1)} kg" }
