// One row of the catalog or of the price list.
import ./costs { Costs, Offer }
import ./margin { Margin }
import ./money { Money }
import ./product { Product }

pub data Item {
  row: Int,  // As a spreadsheet numbers it.
  code: Text,
  description: Text,
  product: Product,
  costs: Costs,
  price: Money? = none,  // What the wholesaler sells the pack for.
}

// What the user says that a misread item's description should have been, and how that reads.
pub data Correction { text: Text, product: Product }

pub fn Item.corrected(self, correction: Correction?) -> Item {
  Item { ..self, product: correction?.product else @product }
}

pub fn Item.offer(self) -> Offer? {
  claim result?.contents == @product.contents
  claim if result is some(offer) { offer.costs == @costs }

  Offer { contents: try @product.contents, costs: @costs }
}

// Whether either's unit cost, before discounts, is at least twice the other's.
pub fn Item.is_far_in_cost_from(self, other: Item) -> Bool {
  (some(own), some(others)) = (@offer(), other.offer()) else return false
  own.unit_cost(1).is_far_from(others.unit_cost(1))
}

// The thinnest margin at any quantity, or none if the item has no selling price.
pub fn Item.margin(self) -> Margin? { Margin { cost: @costs.highest(), price: try @price } }

// The code as it's compared, or none if the item has no code.
pub fn Item.code_key(self) -> Text? {
  if @code.is_empty() { none } else { @code.lower_ascii() }
}

pub fn Item.has_code_of(self, other: Item) -> Bool {
  not @code.is_empty() and @code.equals_no_case_ascii(other.code)
}
