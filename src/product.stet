// What the shop sells.
import ./amounts { PricePerKg }

// There's one way to spell a code, so "Ribeye" and "ribeye " can't end up with different prices.
pub type ProductCode = Text
  where is_code(it), "must be 1 to 64 lower-case letters, digits or hyphens"

fn is_code(text: Str) -> Bool {
  1 <= text.size <= 64 and text.bytes.all(byte => byte is 'a'..='z' | '0'..='9' | '-')
}

pub type Kind = cut | trim

pub data Price { kind: Kind, per_kg: PricePerKg }

expect is_code("beef-ribeye-2") and is_code("a".repeat(64))
expect not is_code(each("", "Ribeye", "rib eye", "é")) and not is_code("a".repeat(65))
