// Says whether a code that's in both lists has been reused for another item.
import ./item { Item }

pub type Codes { current: Set<Text>, offered: Set<Text> }

pub fn all_codes(catalog: [Item], price_list: [Item]) -> Codes {
  Codes { current: codes_of(catalog), offered: codes_of(price_list) }
}

fn codes_of(items: [Item]) -> Set<Text> { Set.of(items.filter_map(item => item.code_key())) }

// Whether either item's code stands for something else in the other list.
pub fn Codes.is_reused(self, was: Item?, now: Item?) -> Bool {
  (old_code, new_code) = (was?.code_key(), now?.code_key())
  old_code != new_code
    and ((old_code is some(code) and @offered.has(code))
      or (new_code is some(other) and @current.has(other)))
}
