// The terms that claims use for lists of keys. None of this is compiled.
part of withdrawable

spec fn has_no_repeats<K: Equal>(keys: [K]) -> Bool {
  every key: K { keys.count_of(key) <= 1 }
}

// Whether a list has only some of these keys, in their order.
spec fn keeps_order<K: Equal>(chosen: [K], keys: [K]) -> Bool {
  identical(chosen, keys.filter(key => chosen.has(key)))
}

// The old keys that aren't among the new ones.
spec fn missing_from<K: Equal>(keys: [K], old_keys: [K]) -> [K] {
  claim every key: K { result.has(key) == (old_keys.has(key) and not keys.has(key)) }
  claim if has_no_repeats(old_keys) { has_no_repeats(result) }

  old_keys.filter(key => not keys.has(key))
}

// A set's keys, in its order.
spec fn members<K: Key>(keys: Set<K>) -> [K] { keys.items().map(item => item.key) }

// Each key stands where it's first met.
pub spec fn without_repeats<K: Equal>(keys: [K]) -> [K] {
  claim every key: K { result.has(key) == keys.has(key) }

  last = keys.last() else return []
  earlier = keys[..keys.size - 1]
  if earlier.has(last) { without_repeats(earlier) } else { without_repeats(earlier) + [last] }
}

// Each key that isn't listed yet goes at the end.
spec fn with_keys<K: Equal>(listed: [K], keys: [K]) -> [K] {
  last = keys.last() else return listed
  earlier = with_keys(listed, keys[..keys.size - 1])
  if earlier.has(last) { earlier } else { earlier + [last] }
}
