// Lemmas about counting a list's items. They know nothing of tasks or workers.

pub proof fn slots_are_distinct<T: Exact + Equal>(slots: [T?]) {
  require every later in 0..slots.size {
    every at in 0..later { slots[at] is none or slots[at] != slots[later] }
  }

  claim slots.filter_map(slot => slot).all_distinct(item => item)

  if slots.size > 0 { slots_are_distinct(slots[..slots.size - 1]) }
}

pub proof fn count_slots<T: Exact>(slots: [T?], test: fn(T) -> Bool) {
  claim slots.filter_map(slot => slot).count(test)
    == slots.count(slot => slot is some(item) and test(item))
}

pub proof fn count_in_step<A: Exact, B: Exact>(
  a: [A],
  b: [B],
  in_a: fn(A) -> Bool,
  in_b: fn(B) -> Bool,
) {
  require a.size == b.size
  require every at in 0..a.size { in_a(a[at]) == in_b(b[at]) }
  claim a.count(in_a) == b.count(in_b)

  if a.size > 0 { count_in_step(a[..a.size - 1], b[..b.size - 1], in_a, in_b) }
}

pub spec fn is_among<T: Exact + Equal>(item: T?, items: [T]) -> Bool {
  item is some(value) and items.has(value)
}

// Counting each owner's items and adding up gives the number of items that have one of those
// owners.
pub proof fn shares_add_up<T: Exact, Owner: Exact + Equal>(
  items: [T],
  owners: [Owner],
  owner_of: fn(T) -> Owner?,
) {
  require owners.all_distinct(owner => owner)
  claim owners.sum(owner => items.count(item => owner_of(item) == owner))
    == items.count(item => is_among(owner_of(item), owners))

  if owners.size > 0 {
    shares_add_up(items, owners[..owners.size - 1], owner_of)
    one_more_share(items, owners, owner_of)
  }
}

proof fn one_more_share<T: Exact, Owner: Exact + Equal>(
  items: [T],
  owners: [Owner],
  owner_of: fn(T) -> Owner?,
) {
  require owners.size > 0 and owners.all_distinct(owner => owner)
  claim items.count(item => is_among(owner_of(item), owners))
    == items.count(item => is_among(owner_of(item), owners[..owners.size - 1]))
      + items.count(item => owner_of(item) == owners[owners.size - 1])

  if items.size > 0 { one_more_share(items[..items.size - 1], owners, owner_of) }
}

pub proof fn sum_is_less<T: Exact>(items: [T], smaller: fn(T) -> Int, larger: fn(T) -> Int) {
  require every item in items { smaller(item) <= larger(item) }
  claim items.sum(smaller) + Int(items.any(item => smaller(item) < larger(item)))
    <= items.sum(larger)

  if items.size > 0 { sum_is_less(items[..items.size - 1], smaller, larger) }
}

pub proof fn count_is_less<T: Exact>(items: [T], narrow: fn(T) -> Bool, wide: fn(T) -> Bool) {
  require every item in items {
    if narrow(item) { wide(item) }
  }

  claim items.count(narrow) <= items.count(wide)
}
