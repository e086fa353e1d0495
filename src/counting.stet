// Lemmas about how many of the numbers below a limit, or of a list's items, pass a test.

// A list that has each of them once, and nothing else, is as long as their count.
pub proof fn count_by_listing(limit: Int, passes: fn(Int) -> Bool, listed: [Int]) {
  require limit >= 0, listed.all_distinct(n => n)
  require every n in listed { 0 <= n < limit and passes(n) }
  require every n in 0..limit { not passes(n) or listed.has(n) }
  claim range_list(0, limit).count(passes) == listed.size

  passing = range_list(0, limit).filter(passes)
  prove every n in 0..limit { range_list(0, limit)[n] == n and passing.has(n) == passes(n) }
  pigeonhole(listed, n => n, passing)
  pigeonhole(passing, n => n, listed)
}

pub spec fn listing(limit: Int, passes: fn(Int) -> Bool) -> [Int] {
  opaque

  claim result.size == range_list(0, limit).count(passes), result.all_distinct(n => n)
  claim every n in result { 0 <= n < limit and passes(n) }
  claim every n in 0..limit { not passes(n) or result.has(n) }

  if limit <= 0 { return [] }
  listing(limit - 1, passes) + if passes(limit - 1) { [limit - 1] } else { [] }
}

// A stricter test passes no more of the items, and fewer if they differ on any.
pub proof fn count_is_less<T: Exact>(items: [T], strict: fn(T) -> Bool, loose: fn(T) -> Bool) {
  require every item in items { not strict(item) or loose(item) }
  claim items.count(strict) <= items.count(loose)
  claim every item in items {
    strict(item) == loose(item) or items.count(strict) < items.count(loose)
  }

  if items.size > 0 { count_is_less(items[..items.size - 1], strict, loose) }
}
