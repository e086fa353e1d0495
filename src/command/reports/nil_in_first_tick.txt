Design
  live limit             10 cells
  rate limit             1 allocation in any 4 ticks
  registers              1, as named (more would need larger sizes)
  safe heap              35 cells
  safe mark queue        14 links
  safe barrier queue     2 links

Run with 35 cells
  ticks                  0
  allocated              0 cells
  freed                  0 cells
  most live              0 cells
  collections begun      0
  longest marking        0 ticks, of 21 allowed for
  deepest mark queue     0 links, of 14
  deepest barrier queue  0 links, of 2
  port conflicts         0
    store while marking  0
    load while marking   0
    while sweeping       0
  smallest free reserve  35 cells

NIL LINK at tick 1, line 3: the register doesn't hold a cell.
