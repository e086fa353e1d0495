Design
  live limit             2 cells
  rate limit             3 allocations in any 20 ticks
  registers              3, as named (more would need larger sizes)
  swap                   allowed
  safe heap              8 cells
  safe mark queue        5 links
  safe barrier queue     3 links

Run with 8 cells
  ticks                  5
  allocated              2 cells
  freed                  0 cells
  most live              2 cells
  collections begun      1
  longest marking        0 ticks, of 7 allowed for
  deepest mark queue     0 links, of 5
  deepest barrier queue  0 links, of 3
  port conflicts         1
    store while marking  0
    load while marking   0
    while sweeping       1
  smallest free reserve  6 cells, at tick 2

LIVE LIMIT EXCEEDED at tick 6, line 9: 3 cells are live.
