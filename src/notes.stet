// Words for a row's findings, which the update and the report share.
import ./costs { Step }
import ./money
import ./row { Row }
import ./unit_cost

pub fn hidden_by(row: Row) -> Text { row.covers().map(cover => cover.label).join(", ") }

// One line for each quantity at which either list has a discount.
pub fn unit_costs(row: Row) -> List<Text> { row.steps.map(step => show_step(step)) }

fn show_step(step: Step) -> Text {
  unit = step.before.contents.bottle.measure.unit
  change = unit_cost.show_change(step.before, step.after)
  "from {step.bottles}: {step.before.show()} -> {step.after.show()} per {unit} ({change})"
}

// Everything about the row that a buyer should look at.
pub fn all(row: Row) -> List<Text> {
  var notes = List<Text>()
  if row.doubt() is some(doubt) { notes.push(doubt.message) }
  if row.is_rise() {
    notes.push(if row.covers().is_empty() { "rise" } else { "hidden rise ({hidden_by(row)})" })
  }

  if row.thin is some(thin) {
    notes.push(if thin.was_thin { "thin margin, as before" } else { "thin margin" })
    if thin.raised_from is some(price) { notes.push("price raised from {money.show(price)}") }
  }

  if row.has_reused_code { notes.push("code reused") }
  if row.status() is not :discontinued and row.listing is some(item) and item.price is none {
    notes.push("needs a price")
  }

  notes
}
