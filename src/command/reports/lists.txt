Design
  live limit             3 cells
  rate limit             1 allocation in any 4 ticks
  registers              1, as named (more would need larger sizes)
  safe heap              12 cells
  safe mark queue        5 links
  safe barrier queue     2 links

Run with 12 cells
  ticks                  130
  allocated              30 cells
  freed                  27 cells
  most live              3 cells
  collections begun      10
  longest marking        0 ticks, of 7 allowed for
  deepest mark queue     0 links, of 5
  deepest barrier queue  0 links, of 2
  port conflicts         5
    store while marking  0
    load while marking   0
    while sweeping       5
  smallest free reserve  8 cells, at tick 14

OK: the workload kept to its limits, and never stalled.
