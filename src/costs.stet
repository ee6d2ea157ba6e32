// What a pack costs at each quantity, and how two such offers compare.
import ./contents { Contents, Count }
import ./money { Money }
import ./unit_cost { UnitCost }

// The cost of each pack in an order of at least `packs`.
pub data Discount { packs: Count, cost: Money }

// The discounts are in order of quantity.
pub data Costs { base: Money, discounts: List<Discount> = [] }

// Discounts usually lower the cost, but nothing says that they must.
pub fn Costs.highest(self) -> Money {
  claim result >= @base and every discount in @discounts { result >= discount.cost }
  claim result == @base or any discount in @discounts { result == discount.cost }

  var highest = @base
  for discount in @discounts {
    if discount.cost > highest { highest = discount.cost }
  }

  highest
}

pub data Offer { contents: Contents, costs: Costs }

// Orders are counted in bottles, so that 6 packs of 12 are set against 12 packs of 6.
fn Offer.bottles_for(self, discount: Discount) -> Int { discount.packs * @contents.pack }

pub fn Offer.unit_cost(self, bottles: Int) -> UnitCost {
  var cost = @costs.base
  for discount in @costs.discounts {
    if @bottles_for(discount) <= bottles { cost = discount.cost }
  }

  UnitCost { cost, contents: @contents }
}

// Both unit costs, for orders from this many bottles up to the next step.
pub data Step { bottles: Int, before: UnitCost, after: UnitCost }

pub fn Step.is_rise(self) -> Bool { @after.is_above(@before) }

// Returns a step for the smallest order, and one wherever either offer has a discount.
pub fn compare(before: Offer, after: Offer) -> List<Step> {
  require before.contents.bottle.measure == after.contents.bottle.measure

  var starts: List<Int> = [1]
  for discount in before.costs.discounts { starts.push_unique(before.bottles_for(discount)) }
  for discount in after.costs.discounts { starts.push_unique(after.bottles_for(discount)) }
  starts.sort()
  starts.map(bottles => Step {
    bottles,
    before: before.unit_cost(bottles),
    after: after.unit_cost(bottles),
  })
}
