// Says how well two items fit each other, so that the best pairs are taken first.
import ./contents { Contents, are_near_in_size }
import ./product { Product }
import ./ranges { Kinship }

// A lower rank fits better. Ranks are compared field by field, so the weightiest comes first. Codes
// get reshuffled, so they only break the ties that the words leave.
pub data Rank {
  is_in_doubt: Bool,
  kinship: u8,  // A Kinship's position, since cases have no order of their own.
  has_other_shade_name: Bool,
  gap: u8,  // A Gap's position.
  has_other_words: Bool,
  has_other_code: Bool,
}

Rank is Ordered

// How far apart two items' contents are, from the nearest.
type Gap = same | bottle_or_pack | bottle_and_pack | unlike

pub fn Rank.new(
  was: Product,
  now: Product,
  kinship: Kinship,
  is_in_doubt: Bool,
  has_code: Bool,
) -> Rank {
  Rank {
    is_in_doubt,
    kinship: u8(Int(kinship)),
    has_other_shade_name: was.shade != now.shade,
    gap: u8(Int(gap_between(was.contents, now.contents))),
    has_other_words: was.own_words != now.own_words,
    has_other_code: not has_code,
  }
}

// Whether nothing counts against the pair but its words or its code.
pub spec fn Rank.is_top(self) -> Bool {
  not @is_in_doubt
    and @kinship == Int(Kinship.same)
    and not @has_other_shade_name
    and @gap == Int(Gap.same)
}

// Contents are unlike if they're unclear, in different measures or far apart in size.
fn gap_between(was: Contents?, now: Contents?) -> Gap {
  (some(before), some(after)) = (was, now) else return :unlike
  if before.bottle.measure != after.bottle.measure or not are_near_in_size(before, after) {
    return :unlike
  }

  match (before.bottle == after.bottle, before.pack == after.pack) {
    (true, true) => :same
    (false, false) => :bottle_and_pack
    else => :bottle_or_pack
  }
}
