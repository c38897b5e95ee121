// What the builder sells.

// It goes in a path as it is, so it starts with a letter or a digit, and has no slash.
pub type PartNumber = Text
  where is_part_number(it), "must be 1 to 40 letters, digits, dots, dashes or underscores"

fn is_part_number(text: Str) -> Bool {
  first = text.bytes.first() else return false
  text.size <= 40
    and (first.is_letter() or first.is_digit())
    and text.bytes.all(byte => byte.is_letter() or byte.is_digit() or byte is '.' | '-' | '_')
}

pub type Money = Decimal(2)
pub type ListPrice = Money where 0 <= it <= 10_000_000

pub type Serial = Int where 0 <= it <= 999_999_999_999_999
