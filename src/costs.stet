// What a pack costs at each quantity, and how two such offers compare.
import ./contents { Contents, Count }
import ./money { Money }
import ./unit_cost { UnitCost }

// The cost of each pack in an order of at least `packs`.
pub data Discount { packs: Count, cost: Money }

// No discount gives away what's otherwise paid for.
pub data Costs { base: Money, discounts: Discounts = [] }
  where base == 0 or every discount in discounts { discount.cost > 0 }

pub type Discounts = List<Discount> where every at in 1..it.size { it[at - 1].packs < it[at].packs }

// Discounts usually lower the cost, but nothing says that they must.
pub fn Costs.highest(self) -> Money {
  claim result >= @base and every discount in @discounts { result >= discount.cost }
  claim result == @base or any discount in @discounts { result == discount.cost }

  var highest = @base
  for discount in @discounts {
    if discount.cost > highest { highest = discount.cost }
  }

  highest
}

pub data Offer { contents: Contents, costs: Costs }

// Orders are counted in bottles, so that 6 packs of 12 are set against 12 packs of 6.
fn Offer.bottles_for(self, discount: Discount) -> Int { discount.packs * @contents.pack }

fn Offer.discount_starts(self) -> List<Int> {
  @costs.discounts.map(discount => @bottles_for(discount))
}

pub fn Offer.unit_cost(self, bottles: Int) -> UnitCost {
  // An order gets the discount for the most packs that it reaches, or else the base cost.
  claim result.contents == @contents
  claim if every discount in @costs.discounts { discount.packs * @contents.pack > bottles } {
    result.cost == @costs.base
  }

  claim every discount in @costs.discounts {
    if discount.packs * @contents.pack <= bottles and not any other in @costs.discounts {
      other.packs > discount.packs and other.packs * @contents.pack <= bottles
    } {
      result.cost == discount.cost
    }
  }

  earned = @costs.discounts.last_where(discount => @bottles_for(discount) <= bottles)
  UnitCost { cost: earned?.cost else @costs.base, contents: @contents }
}

// Both unit costs, for orders from this many bottles up to the next step.
pub data Step { bottles: Int, before: UnitCost, after: UnitCost }

pub fn Step.is_rise(self) -> Bool { @after.is_above(@before) }

// The steps start at one bottle, and each has the true costs of every order up to the next.
pub spec fn covers_every_order(steps: [Step], before: Offer, after: Offer) -> Bool {
  (any step in steps { step.bottles == 1 }) and every step in steps {
    step.bottles >= 1 and every bottles: Int {
      if step.bottles <= bottles
          and not any next in steps { step.bottles < next.bottles <= bottles } {
        step.before == before.unit_cost(bottles) and step.after == after.unit_cost(bottles)
      }
    }
  }
}

// Whether an order of some size costs more for each milliliter, gram, ounce or piece.
pub spec fn some_order_costs_more(before: Offer, after: Offer) -> Bool {
  any bottles: Int {
    bottles >= 1 and after.unit_cost(bottles).is_above(before.unit_cost(bottles))
  }
}

// Returns a step for the smallest order, and one wherever either offer has a discount.
pub fn compare(before: Offer, after: Offer) -> List<Step> {
  require before.contents.bottle.measure == after.contents.bottle.measure

  claim covers_every_order(result, before, after)
  claim result.any(step => step.is_rise()) == some_order_costs_more(before, after)

  starts = Set.of([1] + before.discount_starts() + after.discount_starts()).keys().sorted()

  // A cost only changes where a discount starts, and each such place starts a step.
  prove every discount in before.costs.discounts { starts.has(before.bottles_for(discount)) }
  prove every discount in after.costs.discounts { starts.has(after.bottles_for(discount)) }
  prove every start in starts {
    every bottles: Int {
      if start <= bottles and not any next in starts { start < next <= bottles } {
        before.unit_cost(start) == before.unit_cost(bottles)
          and after.unit_cost(start) == after.unit_cost(bottles)
      }
    }
  }

  steps = starts.map(bottles => Step {
    bottles,
    before: before.unit_cost(bottles),
    after: after.unit_cost(bottles),
  })

  prove every step in steps { starts.has(step.bottles) and step.bottles >= 1 }

  prove covers_every_order(steps, before, after)
  prove every bottles: Int {
    if bottles >= 1 and after.unit_cost(bottles).is_above(before.unit_cost(bottles)) {
      any step in steps { step.is_rise() }
    }
  } by {
    order_has_step(steps, before, after, bottles)
  }

  steps
}

// Every order falls in the last step that it reaches.
proof fn order_has_step(steps: [Step], before: Offer, after: Offer, bottles: Int) {
  require covers_every_order(steps, before, after), 1 <= bottles <= Int.max_value()

  claim any step in steps {
    step.before == before.unit_cost(bottles) and step.after == after.unit_cost(bottles)
  }

  reached = steps.filter(step => step.bottles <= bottles)
  prove not reached.is_empty()
  if reached.max_by(step => step.bottles) is some(last) {
    prove steps.has(last) and last.bottles <= bottles
    prove not any next in steps { last.bottles < next.bottles <= bottles }
    prove last.before == before.unit_cost(bottles) and last.after == after.unit_cost(bottles)
  }
}
