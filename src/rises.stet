// Says what hides a rise in unit cost from someone who only compares listed costs by code.
import ./costs { Step }

pub table Cover  | label: Str {
  smaller_bottle | "smaller bottle"
  changed_pack   | "changed pack"
  worse_discount | "worse discount"
  reused_code    | "reused code"
}

// Returns nothing if there's no rise, or if it's in plain sight.
pub fn covers(steps: [Step], has_reused_code: Bool) -> List<Cover> {
  if not steps.any(step => step.is_rise()) { return [] }
  first = steps[0]
  (before, after) = (first.before.contents, first.after.contents)
  Cover.all.filter(cover => match cover {
    :smaller_bottle => after.bottle.amount < before.bottle.amount
    :changed_pack => after.pack != before.pack
    :worse_discount => not first.is_rise() or steps.any(step => has_lost_discount(first, step))
    :reused_code => has_reused_code
  })
}

// Whether the discount has shrunk by a percentage point. Less may only be the supplier's rounding.
fn has_lost_discount(first: Step, step: Step) -> Bool {
  (old_base, new_base) = (i128(first.before.cost.units), i128(first.after.cost.units))
  step.is_rise()
    and old_base > 0
    and step.after.cost.units * old_base * 100
      >= (step.before.cost.units * 100 + old_base) * new_base
}
