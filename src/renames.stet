// Recognizes a range that has a new name, by the products that it's made of.
import ./product { is_within }
import ./ranges { Kin, Range, Variant }
import ./vocabulary

// A higher score is a likelier rename. A convincing one needs nothing more than to have no rival.
data Candidate { current: Size, offered: Size, score: Int, is_convincing: Bool }

// Most of a score is the percentage of products in common. A rival has to be this far behind.
const lead = 15
const shared_word_bonus = 100
const kept_codes_bonus = 50

// Returns the renames among the products that the `known` kin leave unexplained.
pub fn find(current: [Range], offered: [Range], known: [Kin]) -> List<Kin> {
  claim every kin in result { kin.kinship is :renamed | :maybe_renamed }

  sure = known.filter(kin => kin.kinship.is_sure)
  gone = unexplained(current, offered, sure.map(kin => (kin.current, kin.offered)))
  arrived = unexplained(offered, current, sure.map(kin => (kin.offered, kin.current)))
  telling = unique_words(current).intersection(unique_words(offered))

  var candidates = List<Candidate>()
  for (from, to), overlap in overlaps(gone, arrived) {
    (was, now) = (current[from], offered[to])
    if gone[from].size * 2 <= was.items.size or arrived[to].size * 2 <= now.items.size { continue }

    // What isn't evidence for the rename isn't held against it either.
    shared = ranges.evidence(overlap)
    set_aside = overlap.size - shared.size
    (old_size, new_size) = (was.items.size - set_aside, now.items.size - set_aside)
    if shared.size < 2 or shared.size * 2 <= min(old_size, new_size) { continue }
    has_word = was.name.any(word => telling.has(word) and now.name.has(word))
    has_codes = shared.count(variant => was.shares_code(now, variant)) * 2 > shared.size
    in_common = 100 * shared.size / (old_size + new_size - shared.size)
    is_most_of_both = shared.size * 2 >= max(old_size, new_size)
    candidates.push(Candidate {
      current: from,
      offered: to,
      score: in_common + shared_word_bonus * Int(has_word) + kept_codes_bonus * Int(has_codes),
      is_convincing: is_most_of_both and is_enough(shared, has_word, has_codes),
    })
  }

  renames = decide(candidates, current.size, offered.size)
  renames + followers(current, offered, gone, arrived, renames)
}

// Nearly every range has a shampoo, a conditioner and a mask, so those alone show little.
fn is_enough(shared: [Variant], has_word: Bool, has_codes: Bool) -> Bool {
  has_codes
    or shared.size >= 5
    or shared.count(variant => variant.is_graded()) >= 3
    or (has_word and shared.size >= 3)
}

// For each of `own`, returns the variants that none of its kin among `others` has.
fn unexplained(own: [Range], others: [Range], kin: [(Size, Size)]) -> List<List<Variant>> {
  var left = own.map(range => range.items.keys())
  for (at, other) in kin {
    left[at].retain(variant => not others[other].items.has(variant))
  }

  left
}

// Returns the words that are in only one name, which a brand's usually isn't.
fn unique_words(all: [Range]) -> Set<Text> {
  var counts = Map<Text, Int>()
  for range in all {
    for word in range.name { counts.increment(word) }
  }

  Set.of(counts.keys().filter(word => counts.get(word) == 1))
}

// Returns the variants that each two ranges have in common. Lone products can't show a rename, and
// setting each of them against all the others would take gigabytes.
fn overlaps(gone: [List<Variant>], arrived: [List<Variant>]) -> Map<(Size, Size), List<Variant>> {
  var holders = Map<Variant, List<Size>>(), found = Map<(Size, Size), List<Variant>>()
  for to, variants in arrived {
    if variants.size < 2 { continue }
    for variant in variants { holders.get_or_insert(variant, []).push(to) }
  }

  for from, variants in gone {
    if variants.size < 2 { continue }
    for variant in variants {
      others = holders.get(variant) else continue
      for to in others { found.get_or_insert((from, to), []).push(variant) }
    }
  }

  found
}

// Takes the candidates from the best down. One with no close rival claims both of its ranges.
fn decide(candidates: [Candidate], current_count: Size, offered_count: Size) -> List<Kin> {
  ranked = candidates.sorted_by(candidate => -candidate.score)
  by_current = ranked.group_by(candidate => candidate.current)
  by_offered = ranked.group_by(candidate => candidate.offered)
  var current_taken = List.filled(current_count, false)
  var offered_taken = List.filled(offered_count, false)
  var found = List<Kin>()
  for best in ranked {
    if current_taken[best.current] or offered_taken[best.offered] { continue }
    has_rival = by_current[best.current].any(
      other => not offered_taken[other.offered] and rivals(other, best)
    )
      or by_offered[best.offered].any(
        other => not current_taken[other.current] and rivals(other, best)
      )
    is_sure = best.is_convincing and not has_rival
    found.push(Kin {
      current: best.current,
      offered: best.offered,
      kinship: if is_sure { :renamed } else { :maybe_renamed },
    })

    if not has_rival {
      (current_taken[best.current], offered_taken[best.offered]) = (true, true)
    }
  }

  found
}

fn rivals(other: Candidate, best: Candidate) -> Bool {
  other != best and other.score > best.score - lead
}

// Once Hydra has become Aqua, Hydra Intense becomes Aqua Intense, even if it has one product.
fn followers(
  current: [Range],
  offered: [Range],
  gone: [List<Variant>],
  arrived: [List<Variant>],
  renames: [Kin],
) -> List<Kin> {
  var found = List<Kin>()
  for rename in renames.filter(kin => kin.kinship is :renamed) {
    sources = extensions(current, gone, current[rename.current].name)
    targets = extensions(offered, arrived, offered[rename.offered].name)
    for (from, words) in sources {
      for (to, other_words) in targets {
        if words == other_words {
          found.push(Kin { current: from, offered: to, kinship: :renamed })
        }
      }
    }
  }

  found
}

// Returns each wholly unexplained range whose name includes `name`, and the words that it adds.
fn extensions(all: [Range], left: [List<Variant>], name: [Text]) -> List<(Size, Set<Text>)> {
  var found = List<(Size, Set<Text>)>()
  for at, range in all {
    if name.is_empty() or left[at].size < range.items.size or not is_within(name, range.name) {
      continue
    }

    added = range.name.filter(word => not name.has(word) and vocabulary.role(word) != :generic)
    found.push((at, Set.of(added)))
  }

  found
}
