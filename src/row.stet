// One row of the update: a pair, or an item without a partner.
import ./costs { Step }
import ./decisions { Decision }
import ./item { Item }
import ./money { Hundredths, Money }
import ./pairing { Doubt, Entry }
import ./rises { Cover }

pub type Status = paired | uncertain | new | discontinued

pub data Row {
  entry: Entry,
  decision: Decision?,  // The one that gave the row its status.
  was: Item?,
  now: Item?,
  listing: Item?,     // What the catalog should say from now on.
  steps: List<Step>,  // Empty if there's nothing to compare.
  has_reused_code: Bool,
  thin: ThinMargin?,
}

pub data ThinMargin {
  was_thin: Bool,
  restoring_price: Hundredths,
  raised_from: Money? = none,  // The thin price, if the restoring price has taken its place.
}

pub fn Row.doubt(self) -> Doubt? {
  match @entry {
    :pair(_, _, doubt) | :only_current(_, doubt) | :only_offered(_, doubt) => doubt
  }
}

pub fn Row.status(self) -> Status {
  claim (result is :paired) == (@entry is :pair(_, _, none))
  claim (result is :new) == (@entry is :only_offered(_, none))
  claim (result is :discontinued) == (@entry is :only_current(_, none))

  if @doubt() is not none { return :uncertain }
  match @entry {
    :pair(_, _, _) => :paired
    :only_current(_, _) => :discontinued
    :only_offered(_, _) => :new
  }
}

pub fn Row.is_rise(self) -> Bool { @steps.any(step => step.is_rise()) }

pub fn Row.raised_from(self) -> Money? { @thin?.raised_from }

pub fn Row.covers(self) -> List<Cover> { rises.covers(@steps, @has_reused_code) }
