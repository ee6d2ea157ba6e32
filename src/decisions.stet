// What the user has decided, and what that makes of the pairing.
import ./item { Correction, Item }
import ./pairing { Entry }
import ./product { are_comparable, differ_in_grade, may_pair }

pub data Corrections { was: Correction? = none, now: Correction? = none }

// Items are named by their positions in the catalog and in the price list.
pub type Decision =
  | same(current: Size, offered: Size, read_as: Corrections)
  | discontinued(current: Size)
  | new(offered: Size)

pub fn Decision.entry(self) -> Entry {
  match self {
    :same(from, to, _) => :pair(from, to, none)
    :discontinued(at) => :only_current(at, none)
    :new(at) => :only_offered(at, none)
  }
}

pub fn corrections(decision: Decision?) -> Corrections {
  if decision is some(:same(_, _, read_as)) { read_as } else { Corrections {} }
}

// Why two items can't be a sure pair, whatever the user says.
pub table Objection | message: Str {
  other_grade       | "the two are read as different shades or strengths"
  unclear_current   | "the old item's size or pack count is unclear"
  unclear_offered   | "the new item's size or pack count is unclear"
  other_measure     | "the sizes aren't in the same measure"
  zero_cost         | "the cost would fall to 0"
}

// Whether a `same` joins two items that may be a sure pair, after any `read as`.
pub spec fn Decision.is_allowed(self, catalog: [Item], price_list: [Item]) -> Bool {
  :same(from, to, read_as) = self else return true
  (some(was), some(now)) = (catalog.get(from), price_list.get(to)) else return false
  (before, after) = (read_as.was?.product else was.product, read_as.now?.product else now.product)
  not differ_in_grade(before, after)
    and are_comparable(before, after)
    and (was.costs.base == 0 or now.costs.base > 0)
}

pub fn Decision.objection(self, catalog: [Item], price_list: [Item]) -> Objection? {
  claim (result is none) == @is_allowed(catalog, price_list)

  :same(from, to, read_as) = self else return none
  (was, now) = (catalog[from].corrected(read_as.was), price_list[to].corrected(read_as.now))
  if not may_pair(was.product, now.product) { return :other_grade }
  before = was.product.contents else return :unclear_current
  after = now.product.contents else return :unclear_offered
  if before.bottle.measure != after.bottle.measure { return :other_measure }
  if was.costs.base > 0 and now.costs.base == 0 { :zero_cost } else { none }
}

// A `different` is kept apart from the rest, since it gives a status only to two items that would
// have shared a row.
pub type Decisions {
  pub readonly given: List<Decision> = [],
  pub readonly different: Set<(Size, Size)> = Set(),
  decided_current: Set<Size> = Set(),
  decided_offered: Set<Size> = Set(),
}
  // No item is in two of the given decisions.
  claim every at: Size {
    @given.count(decision => decision.entry().current() == at) == Int(@decided_current.has(at))
  }
  claim every at: Size {
    @given.count(decision => decision.entry().offered() == at) == Int(@decided_offered.has(at))
  }

pub spec fn Decisions.are_allowed(self, catalog: [Item], price_list: [Item]) -> Bool {
  every decision in @given { decision.is_allowed(catalog, price_list) }
}

pub spec fn Decisions.name_current(self, position: Size?) -> Bool {
  position is not none and any decision in @given { decision.entry().current() == position }
}

pub spec fn Decisions.name_offered(self, position: Size?) -> Bool {
  position is not none and any decision in @given { decision.entry().offered() == position }
}

pub spec fn Decisions.name_as_different(self, entry: Entry) -> Bool {
  entry is :pair(from, to, _) and @different.has((from, to))
}

// Whether a `different` names both of the entry's items, or another decision names either.
pub spec fn Decisions.concern(self, entry: Entry) -> Bool {
  @name_as_different(entry) or @name_current(entry.current()) or @name_offered(entry.offered())
}

pub fn Decisions.new() -> Decisions { Decisions {} }

pub fn Decisions.add(edit self, take decision: Decision) {
  entry = decision.entry()
  if @has_decided_item(entry) { panic("an item in two decisions is refused") }

  if entry.current() is some(at) { @decided_current.add(at) }
  if entry.offered() is some(at) { @decided_offered.add(at) }
  @given.push(decision)
}

pub fn Decisions.add_different(edit self, from: Size, to: Size) { @different.add((from, to)) }

// An entry of the update, with the decision that gave it its status.
pub data Outcome { entry: Entry, decision: Decision? = none }

fn decided(take decision: Decision) -> Outcome { Outcome { entry: decision.entry(), decision } }

// Whether the outcome is what its decision says, and that decision was given or comes of a
// `different`. With no decision, it's an entry that none concerns, or else an item whose partner
// one has taken.
pub spec fn Decisions.account_for(self, outcome: Outcome, entries: [Entry]) -> Bool {
  match (outcome.decision, outcome.entry) {
    (some(:same(from, to, read_as)), _) =>
      outcome.entry == :pair(from, to, none) and @given.has(:same(from, to, read_as))
    (some(:discontinued(at)), _) => outcome.entry == :only_current(at, none)
      and (@given.has(:discontinued(at))
        or any entry in entries { entry.current() == at and @name_as_different(entry) })
    (some(:new(at)), _) => outcome.entry == :only_offered(at, none)
      and (@given.has(:new(at))
        or any entry in entries { entry.offered() == at and @name_as_different(entry) })
    (none, _) if entries.has(outcome.entry) and not @concern(outcome.entry) => true
    (none, :only_current(at, some(:lost_partner))) => any entry in entries {
      entry.current() == at and not @name_as_different(entry) and @name_offered(entry.offered())
    }
    (none, :only_offered(at, some(:lost_partner))) => any entry in entries {
      entry.offered() == at and not @name_as_different(entry) and @name_current(entry.current())
    }
    else => false
  }
}

// Returns what becomes of the pairing's entries, in no particular order.
pub fn Decisions.apply(self, entries: [Entry]) -> List<Outcome> {
  claim every at: Int {
    if entries.count(entry => entry.current() == at) == 1 {
      result.count(outcome => outcome.entry.current() == at) == 1
    }
  }

  claim every at: Int {
    if entries.count(entry => entry.offered() == at) == 1 {
      result.count(outcome => outcome.entry.offered() == at) == 1
    }
  }

  claim every outcome in result { @account_for(outcome, entries) }
  claim every decision in @given {
    any outcome in result { outcome.decision == decision }
  }

  claim every entry in entries { @concern(entry) or result.has(Outcome { entry }) }

  var outcomes = @given.map(decision => decided(decision))
  for done, entry in entries {
    invariant every at: Size {
      outcomes.count(outcome => outcome.entry.current() == at)
        == if @decided_current.has(at) {
          1
        } else {
          entries[..done].count(other => other.current() == at)
        }
    }

    invariant every at: Size {
      outcomes.count(outcome => outcome.entry.offered() == at)
        == if @decided_offered.has(at) {
          1
        } else {
          entries[..done].count(other => other.offered() == at)
        }
    }

    invariant every outcome in outcomes { @account_for(outcome, entries) }
    invariant every decision in @given {
      any outcome in outcomes { outcome.decision == decision }
    }

    invariant every other in entries[..done] {
      @concern(other) or outcomes.has(Outcome { entry: other })
    }

    if not @touches(entry) {
      outcomes.push(Outcome { entry })
      continue
    }

    is_parted = @parts(entry)
    if entry.current() is some(at) and not @decided_current.has(at) {
      alone = Outcome { entry: :only_current(at, :lost_partner) }
      outcomes.push(if is_parted { decided(:discontinued(at)) } else { alone })
    }

    if entry.offered() is some(at) and not @decided_offered.has(at) {
      alone = Outcome { entry: :only_offered(at, :lost_partner) }
      outcomes.push(if is_parted { decided(:new(at)) } else { alone })
    }
  }

  outcomes
}

fn Decisions.parts(self, entry: Entry) -> Bool {
  entry is :pair(from, to, _) and @different.has((from, to))
}

fn Decisions.touches(self, entry: Entry) -> Bool {
  claim result == @concern(entry)

  @parts(entry) or @has_decided_item(entry)
}

fn Decisions.has_decided_item(self, entry: Entry) -> Bool {
  (entry.current() is some(from) and @decided_current.has(from))
    or (entry.offered() is some(to) and @decided_offered.has(to))
}
