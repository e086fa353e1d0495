Design
  live limit             2 cells
  rate limit             2 allocations in any 6 ticks
  registers              3, as named (more would need larger sizes)
  safe heap              16 cells
  safe mark queue        5 links
  safe barrier queue     3 links

Run with 16 cells
  ticks                  4
  allocated              2 cells
  freed                  0 cells
  most live              2 cells
  collections begun      1
  longest marking        0 ticks, of 7 allowed for
  deepest mark queue     0 links, of 5
  deepest barrier queue  0 links, of 3
  port conflicts         0
    store while marking  0
    load while marking   0
    while sweeping       0
  smallest free reserve  14 cells, at tick 2

RATE LIMIT EXCEEDED at tick 5, line 6: 3 allocations in 5 ticks.
