Design
  live limit             10 cells
  rate limit             1 allocation in any 4 ticks
  registers              16
  safe heap              47 cells
  safe mark queue        29 links
  safe barrier queue     11 links

Run with 47 cells
  ticks                  1,250
  allocated              309 cells
  freed                  271 cells
  most live              10 cells
  collections begun      16
  longest marking        36 ticks, of 36 allowed for
  deepest mark queue     17 links, of 29
  deepest barrier queue  0 links, of 11
  port conflicts         2
    store while marking  0
    load while marking   0
    while sweeping       2
  smallest free reserve  5 cells, at tick 255

OK: the workload kept to its limits, and never stalled.
