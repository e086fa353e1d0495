Design
  live limit             2 cells
  rate limit             1 allocation in any 4 ticks
  registers              1, as named (more would need larger sizes)
  safe heap              9 cells
  safe mark queue        3 links
  safe barrier queue     2 links

Run with 1 cell
  ticks                  4
  allocated              1 cell
  freed                  0 cells
  most live              1 cell
  collections begun      2
  longest marking        1 tick, of 5 allowed for
  deepest mark queue     1 link, of 3
  deepest barrier queue  0 links, of 2
  port conflicts         0
    store while marking  0
    load while marking   0
    while sweeping       0
  smallest free reserve  0 cells, at tick 1

STALL at tick 5, line 4: no cell is free. The safe heap is 9 cells.
LIVE LIMIT EXCEEDED at tick 9, line 4: 3 cells are live.
