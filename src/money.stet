// Amounts of money and percentages, and how people write them.

// Six places hold a cost such as 4.99 less 12.25% exactly.
pub type Exact = Decimal(6)

// The upper limit keeps every product of a cost, a size and a pack count within an i128.
pub type Money = Exact where 0 <= it <= 1_000_000_000

pub type Hundredths = Decimal(2)
pub type Percent = Hundredths where 0 <= it < 100

// Reads an amount such as 4.50, £1,234.50 or 1.234,50 €. One such as 1,500 could mean two things,
// so it's refused. So is 1.500 if the file may have decimal commas.
pub fn read(text: Str, may_have_decimal_commas: Bool = false) -> Money? {
  number = without_currency(text)
  at = number.bytes.find_last_where(byte => byte is '.' | ',')
    else return Money.of(try Exact.read(try only_digits(number)))
  has_comma = number[at] == ','
  whole = number[..at]
  fraction = try only_digits(number[at + 1..])
  groups = whole.split(if has_comma { '.' } else { ',' }).list()
  if groups.size > 1 and not are_thousands(groups) { return none }
  if (has_comma or may_have_decimal_commas)
      and groups.size == 1
      and are_thousands([whole, fraction]) {
    return none
  }

  digits = groups.join("")
  Money.of(try Exact.read("{try only_digits(digits)}.{fraction}"))
}

fn without_currency(text: Str) -> Str {
  for symbol in ["£", "$", "€"] {
    if (text.strip_prefix(symbol) else text.strip_suffix(symbol)) is some(rest) {
      return rest.trim()
    }
  }

  text
}

fn only_digits(text: Str) -> Str? {
  if not text.is_empty() and text.bytes.all(byte => byte.is_digit()) { text } else { none }
}

fn are_thousands(groups: [Str]) -> Bool {
  first = groups.first() else return false
  1 <= first.size <= 3 and not first.starts_with("0") and groups[1..].all(group => group.size == 3)
}

// Reads a number such as 12.5 or 12,5, without its percent sign.
pub fn read_percent(text: Str) -> Percent? {
  Percent.of(try Hundredths.read(text.trim().replace(",", ".")))
}

// Returns none if the answer would have to be rounded.
pub fn discounted(amount: Money, discount: Percent) -> Money? {
  claim (result is none) == (amount.units * (10_000 - discount.units) % 10_000 != 0)
  claim if result is some(less) {
    less.units * 10_000 == amount.units * (10_000 - discount.units)
  }

  scaled = i128(amount.units) * (10_000 - discount.units)
  if scaled % 10_000 != 0 { return none }
  Money(Exact.units(Int(scaled / 10_000)))
}

// Shows two decimal places, or more if the amount has them.
pub fn show(amount: Exact) -> Text {
  var text = amount.text()
  for _ in 0..4 {
    if text.ends_with("0") { _ = text.pop() }
  }

  text
}
