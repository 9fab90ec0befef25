// The lemmas about lists of keys.
part of withdrawable

proof fn occurs_once<K: Equal>(keys: [K], at: Int) {
  require 0 <= at < keys.size and keys.count_of(keys[at]) <= 1

  claim keys.count_of(keys[at]) == 1 and not keys[..at].has(keys[at])
}

// A list stays in order whether or not it takes the next key.
proof fn next_key_keeps_order<K: Equal>(chosen: [K], done: [K], next: K) {
  require keeps_order(chosen, done) and not done.has(next)

  claim not chosen.has(next)
  claim keeps_order(chosen, done + [next]) and keeps_order(chosen + [next], done + [next])

  filter_is(done, key => chosen.has(key))
  filter_same(done, key => chosen.has(key), key => (chosen + [next]).has(key))
  filter_join(done, [next], key => chosen.has(key))
  filter_join(done, [next], key => (chosen + [next]).has(key))
}

proof fn reports_join<K: Equal>(first: [K], keys: [K], second: [K], more_keys: [K]) {
  require has_no_repeats(first) and keeps_order(first, keys)
  require has_no_repeats(second) and keeps_order(second, more_keys)
  require every key: K { not (keys.has(key) and more_keys.has(key)) }

  spec both = first + second

  claim has_no_repeats(both) and keeps_order(both, keys + more_keys)
  claim every key: K { both.has(key) == (first.has(key) or second.has(key)) }

  prove every key: K {
    if first.has(key) { keys.has(key) }
  }

  prove every key: K {
    if second.has(key) { more_keys.has(key) }
  }

  filter_same(keys, key => first.has(key), key => both.has(key))
  filter_same(more_keys, key => second.has(key), key => both.has(key))
  filter_join(keys, more_keys, key => both.has(key))
}

proof fn filtering_keeps_order<K: Equal>(keys: [K], is_kept: fn(K) -> Bool) {
  require has_no_repeats(keys)

  spec kept = keys.filter(is_kept)

  claim has_no_repeats(kept) and keeps_order(kept, keys)
  claim every key: K { kept.has(key) == (keys.has(key) and is_kept(key)) }

  filter_same(keys, is_kept, key => kept.has(key))
}

proof fn first_met_once<K: Equal>(keys: [K]) { claim has_no_repeats(without_repeats(keys)) }

proof fn meeting_next<K: Equal>(done: [K], keys: [K], at: Int) {
  require 0 <= at < keys.size

  spec met = without_repeats(done + keys[..at])

  claim identical(
    without_repeats(done + keys[..at + 1]),
    if met.has(keys[at]) { met } else { met + [keys[at]] },
  )
}

proof fn meeting_next_wanted<K: Equal>(done: [K], keys: [K], at: Int, is_wanted: fn(K) -> Bool) {
  require 0 <= at < keys.size

  spec met = without_repeats((done + keys[..at]).filter(is_wanted))

  claim identical(
    without_repeats((done + keys[..at + 1]).filter(is_wanted)),
    if is_wanted(keys[at]) and not met.has(keys[at]) { met + [keys[at]] } else { met },
  )

  prove identical(done + keys[..at + 1], done + keys[..at] + [keys[at]])
}

proof fn meeting_more<K: Equal>(done: [K], keys: [K]) {
  claim identical(with_keys(without_repeats(done), keys), without_repeats(done + keys))

  if keys.size > 0 { meeting_more(done, keys[..keys.size - 1]) }
}

// Of the keys that pass a test, those in the first list come before those only in the second.
internal proof fn filtering_joined<K: Equal>(
  first: [K],
  second: [K],
  is_kept: fn(K) -> Bool,
  is_added: fn(K) -> Bool,
) {
  require every key: K { is_added(key) == (is_kept(key) and not first.has(key)) }

  claim identical(
    without_repeats(first + second).filter(is_kept),
    without_repeats(first).filter(is_kept) + without_repeats(second.filter(is_added)),
  )

  if second.last() is some(last) {
    earlier = second[..second.size - 1]
    filtering_joined(first, earlier, is_kept, is_added)
    meeting_next(first, second, second.size - 1)
    prove identical(second, earlier + [last])
    filter_join(earlier, [last], is_added)
    filter_join(without_repeats(first + earlier), [last], is_kept)
  }
}
