// What the user has decided, and what that makes of the pairing.
import ./item { Correction, Item }
import ./pairing { Entry }
import ./product { may_pair }

pub data Corrections { was: Correction? = none, now: Correction? = none }

// Items are named by their positions in the catalog and in the price list.
pub type Decision =
  | same(current: Size, offered: Size, read_as: Corrections)
  | discontinued(current: Size)
  | new(offered: Size)

pub fn Decision.entry(self) -> Entry {
  match self {
    :same(from, to, _) => :pair(from, to, none)
    :discontinued(at) => :only_current(at, none)
    :new(at) => :only_offered(at, none)
  }
}

pub fn corrections(decision: Decision?) -> Corrections {
  if decision is some(:same(_, _, read_as)) { read_as } else { Corrections {} }
}

// Why two items can't be a sure pair, whatever the user says.
pub table Objection | message: Str {
  other_grade       | "the two are read as different shades or strengths"
  unclear_current   | "the old item's size or pack count is unclear"
  unclear_offered   | "the new item's size or pack count is unclear"
  other_measure     | "the sizes aren't in the same measure"
  zero_cost         | "the cost would fall to 0"
}

pub fn Decision.objection(self, catalog: [Item], price_list: [Item]) -> Objection? {
  :same(from, to, read_as) = self else return none
  (was, now) = (catalog[from].corrected(read_as.was), price_list[to].corrected(read_as.now))
  if not may_pair(was.product, now.product) { return :other_grade }
  before = was.product.contents else return :unclear_current
  after = now.product.contents else return :unclear_offered
  if before.bottle.measure != after.bottle.measure { return :other_measure }
  if was.costs.base > 0 and now.costs.base == 0 { :zero_cost } else { none }
}

// A `different` is kept apart from the rest, since it gives a status only to two items that would
// have shared a row.
pub type Decisions {
  pub readonly given: List<Decision> = [],
  pub readonly different: Set<(Size, Size)> = Set(),
  decided_current: Set<Size> = Set(),
  decided_offered: Set<Size> = Set(),
}

pub fn Decisions.new() -> Decisions { Decisions {} }

pub fn Decisions.add(edit self, take decision: Decision) {
  entry = decision.entry()
  if entry.current() is some(at) {
    if @decided_current.has(at) { panic("an item in two decisions is refused") }
  }

  if entry.offered() is some(at) {
    if @decided_offered.has(at) { panic("an item in two decisions is refused") }
  }

  if entry.current() is some(at) { @decided_current.add(at) }
  if entry.offered() is some(at) { @decided_offered.add(at) }
  @given.push(decision)
}

pub fn Decisions.add_different(edit self, from: Size, to: Size) { @different.add((from, to)) }

// An entry of the update, with the decision that gave it its status.
pub data Outcome { entry: Entry, decision: Decision? = none }

fn decided(take decision: Decision) -> Outcome { Outcome { entry: decision.entry(), decision } }

// Returns what becomes of the pairing's entries, in no particular order.
pub fn Decisions.apply(self, entries: [Entry]) -> List<Outcome> {
  var outcomes = @given.map(decision => decided(decision))
  for entry in entries {
    if not @touches(entry) {
      outcomes.push(Outcome { entry })
      continue
    }

    is_parted = @parts(entry)
    if entry.current() is some(at) and not @decided_current.has(at) {
      alone = Outcome { entry: :only_current(at, :lost_partner) }
      outcomes.push(if is_parted { decided(:discontinued(at)) } else { alone })
    }

    if entry.offered() is some(at) and not @decided_offered.has(at) {
      alone = Outcome { entry: :only_offered(at, :lost_partner) }
      outcomes.push(if is_parted { decided(:new(at)) } else { alone })
    }
  }

  outcomes
}

fn Decisions.parts(self, entry: Entry) -> Bool {
  entry is :pair(from, to, _) and @different.has((from, to))
}

fn Decisions.touches(self, entry: Entry) -> Bool {
  @parts(entry)
    or (entry.current() is some(from) and @decided_current.has(from))
    or (entry.offered() is some(to) and @decided_offered.has(to))
}
