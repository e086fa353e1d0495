// Lemmas about how many of the numbers below a limit pass a test.

// A list that has each of them once, and nothing else, is as long as their count.
pub proof fn count_by_listing(limit: Int, passes: fn(Int) -> Bool, listed: [Int]) {
  require limit >= 0, listed.all_distinct(n => n)
  require every n in listed { 0 <= n < limit and passes(n) }
  require every n in 0..limit { not passes(n) or listed.has(n) }
  claim range_list(0, limit).count(passes) == listed.size

  passing = range_list(0, limit).filter(passes)
  prove every n in 0..limit { range_list(0, limit)[n] == n and passing.has(n) == passes(n) }
  pigeonhole(listed, n => n, passing)
  pigeonhole(passing, n => n, listed)
}

pub spec fn listing(limit: Int, passes: fn(Int) -> Bool) -> [Int] {
  opaque

  claim result.size == range_list(0, limit).count(passes), result.all_distinct(n => n)
  claim every n in result { 0 <= n < limit and passes(n) }
  claim every n in 0..limit { not passes(n) or result.has(n) }

  if limit <= 0 { return [] }
  listing(limit - 1, passes) + if passes(limit - 1) { [limit - 1] } else { [] }
}
