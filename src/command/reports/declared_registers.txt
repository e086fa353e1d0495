Design
  live limit             10 cells
  rate limit             1 allocation in any 4 ticks
  registers              16
  safe heap              47 cells
  safe mark queue        29 links
  safe barrier queue     11 links

Run with 47 cells
  ticks                  120
  allocated              30 cells
  freed                  24 cells
  most live              2 cells
  collections begun      3
  longest marking        2 ticks, of 36 allowed for
  deepest mark queue     2 links, of 29
  deepest barrier queue  0 links, of 11
  port conflicts         0
    store while marking  0
    load while marking   0
    while sweeping       0
  smallest free reserve  32 cells, at tick 101

OK: the workload kept to its limits, and never stalled.
