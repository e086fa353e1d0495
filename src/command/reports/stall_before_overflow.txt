Design
  live limit             4 cells
  rate limit             4 allocations in any 40 ticks
  registers              3, as named (more would need larger sizes)
  safe heap              8 cells
  safe mark queue        8 links
  safe barrier queue     4 links

Run with 1 cell
  ticks                  2
  allocated              1 cell
  freed                  0 cells
  most live              1 cell
  collections begun      1
  longest marking        0 ticks, of 11 allowed for
  deepest mark queue     0 links, of 1
  deepest barrier queue  0 links, of 4
  port conflicts         0
    store while marking  0
    load while marking   0
    while sweeping       0
  smallest free reserve  0 cells, at tick 1

STALL at tick 3, line 5: no cell is free. The safe heap is 8 cells.
