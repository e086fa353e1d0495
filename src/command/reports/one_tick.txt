Design
  live limit             1 cell
  rate limit             1 allocation in any 2 ticks
  registers              1, as named (more would need larger sizes)
  safe heap              17 cells
  safe mark queue        2 links
  safe barrier queue     2 links

Run with 17 cells
  ticks                  1
  allocated              1 cell
  freed                  0 cells
  most live              1 cell
  collections begun      1
  longest marking        0 ticks, of 3 allowed for
  deepest mark queue     0 links, of 2
  deepest barrier queue  0 links, of 2
  port conflicts         0
    store while marking  0
    load while marking   0
    while sweeping       0
  smallest free reserve  16 cells, at tick 1

OK: the workload kept to its limits, and never stalled.
