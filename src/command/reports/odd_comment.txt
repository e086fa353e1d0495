Design
  live limit             2 cells
  rate limit             2 allocations in any 20 ticks
  registers              2, as named (more would need larger sizes)
  swap                   allowed
  safe heap              6 cells
  safe mark queue        4 links
  safe barrier queue     3 links

Run with 6 cells
  ticks                  24
  allocated              2 cells
  freed                  0 cells
  most live              2 cells
  collections begun      3
  longest marking        2 ticks, of 6 allowed for
  deepest mark queue     1 link, of 4
  deepest barrier queue  0 links, of 3
  port conflicts         1
    store while marking  0
    load while marking   0
    while sweeping       1
  smallest free reserve  4 cells, at tick 2

OK: the workload kept to its limits, and never stalled.
