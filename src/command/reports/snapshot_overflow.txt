Design
  live limit             4 cells
  rate limit             4 allocations in any 40 ticks
  registers              3, as named (more would need larger sizes)
  safe heap              8 cells
  safe mark queue        8 links
  safe barrier queue     4 links

Run with 2 cells
  ticks                  3
  allocated              1 cell
  freed                  0 cells
  most live              1 cell
  collections begun      1
  longest marking        0 ticks, of 11 allowed for
  deepest mark queue     0 links, of 1
  deepest barrier queue  0 links, of 4
  port conflicts         0
    store while marking  0
    load while marking   0
    while sweeping       0
  smallest free reserve  1 cell, at tick 1

OVERFLOW at tick 4, line 6: the mark queue needs 2 links. Its safe size is 8 links.
