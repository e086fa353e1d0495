Design
  live limit             4 cells
  rate limit             4 allocations in any 40 ticks
  registers              4, as named (more would need larger sizes)
  safe heap              12 cells
  safe mark queue        9 links
  safe barrier queue     5 links

Run with 8 cells
  ticks                  10
  allocated              4 cells
  freed                  0 cells
  most live              4 cells
  collections begun      2
  longest marking        0 ticks, of 12 allowed for
  deepest mark queue     3 links, of 3
  deepest barrier queue  2 links, of 2
  port conflicts         0
    store while marking  0
    load while marking   0
    while sweeping       0
  smallest free reserve  4 cells, at tick 4

OVERFLOW at tick 11, line 10: the mark queue needs 5 links. Its safe size is 9 links.
OVERFLOW at tick 11, line 10: the barrier queue needs 3 links. Its safe size is 5 links.
RATE LIMIT EXCEEDED at tick 17, line 12: 5 allocations in 17 ticks.
