// Reads a bottle's size as it's spelled, and compares sizes roughly.
import ./contents { Amount, Bottle, Measure, Thousandths }
import ./tokens { Token }
import ./vocabulary

// A unit is `times` of its measure. Few bottles hold more than five of a bulk unit, so a number
// before one is often something other than the size.
pub table Unit | measure: Measure | times: u16 | is_bulk: Bool {
  milliliter   | :milliliters     | 1          | false
  centiliter   | :milliliters     | 10         | false
  liter        | :milliliters     | 1000       | true
  gram         | :grams           | 1          | false
  kilogram     | :grams           | 1000       | true
  ounce        | :ounces          | 1          | false
  pound        | :ounces          | 16         | false
  gallon       | :ounces          | 128        | true
}

pub fn unit_named(word: Str) -> Unit? {
  match word {
    "ml" | "mls" | "cc" | "milliliter" | "milliliters" | "millilitre" | "millilitres" => :milliliter
    "cl" => :centiliter
    "l" | "lt" | "lts" | "ltr" | "ltrs" | "liter" | "liters" | "litre" | "litres" => :liter
    "g" | "gr" | "gm" | "gms" | "gram" | "grams" => :gram
    "kg" | "kgs" | "kilo" | "kilos" | "kilogram" | "kilograms" => :kilogram
    "oz" | "floz" | "ounce" | "ounces" => :ounce
    "lb" | "lbs" => :pound
    "gal" | "gallon" | "gallons" => :gallon
    else => none
  }
}

// Each of these is a size by itself.
pub const lone_units: List<Str> = ["liter", "litre", "gallon"]

// Leaves out the fl of "fl oz", but not of the shade 7FL.
pub fn without_fluid(tokens: [Token]) -> List<Token> {
  var kept = List<Token>()
  for at, token in tokens {
    is_fluid = token.text == "fl"
      and tokens.get(at + 1) is some(next)
      and next.is_one_of(["oz", "ounce", "ounces"])
    if not is_fluid { kept.push(token) }
  }

  kept
}

// A size, which is none if its number makes no sense, and how many tokens it took. `shade` is the
// 7.1 of 7.1/60ml.
pub data Mention { bottle: Bottle?, used: Int, shade: Token? = none }

// Returns the size that the tokens start with, going only by its spelling. lookalikes.stet says
// whether it really is one.
pub fn mention_at(tokens: [Token]) -> Mention? {
  if size_in_words(tokens) is some((amount, named, used)) {
    return Mention { bottle: read_bottle(amount, named), used }
  }

  [number, word, ..] = tokens else return none
  if not number.is_number { return none }
  unit = try unit_named(word.text)

  // In 7.1/60ml, the size is only the last part. 1/2 gal is a fraction, and 1-1/2 oz may be one
  // too, so in those units the size stays unclear.
  may_be_fraction = unit.times > 1 or unit.measure is :ounces
  tube = if may_be_fraction { none } else { cut_tube_size(number.text) }
  (front, last) = tube
    else cut_last_part(number.text)
    else return Mention { bottle: read_bottle(number.text, unit), used: 2 }
  size = if may_be_fraction { number.text[..] } else { last }
  has_shade = not front.is_empty() and not (may_be_fraction and front == "1")
  Mention {
    bottle: if tube is none { read_bottle(size, unit) } else { none },
    used: 2,
    shade: if has_shade { Token { ..number, text: front } } else { none },
  }
}

// Returns the amount, the unit and how many tokens they took, for "litre" or "half a gallon".
fn size_in_words(tokens: [Token]) -> (Str, Unit, Int)? {
  first = try tokens.first()
  if first.is_one_of(lone_units) { return ("1", try unit_named(first.text), 1) }
  at = if tokens.get(1)?.text == "a" { 2 } else { 1 }
  word = try tokens.get(at)

  // One or two letters, such as G, may be a shade.
  if word.text.size <= 2 { return none }
  (try vocabulary.figures(first.text), try unit_named(word.text), at + 1)
}

pub fn read_bottle(number: Str, unit: Unit) -> Bottle? {
  (whole, fraction) = try split_decimal(number)

  // 1,000 ml and 1.000 ml are both a liter, but 1.000 l is one too.
  has_thousands = unit.times == 1
    and unit.measure is not :ounces
    and fraction.size == 3
    and not whole.is_empty()
    and whole != "0"
  text = if has_thousands { "{whole}{fraction}" } else { "0{whole}.{fraction}0" }
  stated = try Amount.of(try Thousandths.read(text.without_trailing_zeros()))
  Bottle { amount: try Amount.of(stated * unit.times), measure: unit.measure }
}

const decimal_marks = ascii_set(".,")

pub fn split_decimal(number: Str) -> (Str, Str)? {
  match number.split_in(decimal_marks).list() {
    [whole] => (whole, "")
    [whole, fraction] => (whole, fraction)
    else => none
  }
}

// Returns what comes before and after the last slash or hyphen.
pub fn cut_last_part(number: Str) -> (Str, Str)? {
  mark = try number.bytes.find_last_where(byte => byte is '/' | '-')
  (number[..mark], number[mark + 1..])
}

// 7/1,60ml may be a tube of the shade 7/1, so all before its last mark is kept as the shade. But
// 12/3.75ml may be twelve vials, so the size is unclear.
pub fn cut_tube_size(number: Str) -> (Str, Str)? {
  mark = try number.bytes.find_last_where(byte => decimal_marks.has(byte))
  (front, last) = (number[..mark], number[mark + 1..])
  is_tube =
    last.parse_digits(10) is some(amount) and not last.starts_with("0") and 12 < amount <= 100
  if is_tube and not front.bytes.all(byte => byte.is_digit()) { (front, last) } else { none }
}

// Whether there are sizes, and the bottle is plainly different from each.
pub fn differs(bottle: Bottle?, sizes: [Bottle?]) -> Bool {
  not sizes.is_empty() and not sizes.any(size => are_about_equal(bottle, size))
}

// Labels round freely, as in "1L 32oz" or "1LB 500g", so amounts within 15% may be the same one.
fn are_about_equal(first: Bottle?, second: Bottle?) -> Bool {
  (some(one), some(other)) = (first.map(rough_amount), second.map(rough_amount)) else return false
  min(one, other) * 100 >= max(one, other) * 85
}

// Takes a gram for a milliliter, and an ounce for 29 of either. That's too rough for any cost.
fn rough_amount(bottle: Bottle) -> Int {
  bottle.amount.units * if bottle.measure is :ounces { 29 } else { 1 }
}
