Design
  live limit             2 cells
  rate limit             1 allocation in any 4 ticks
  registers              1,000,000,000
  safe heap              777,777,786 cells
  safe mark queue        1,000,000,002 links
  safe barrier queue     3 links

Run with 8 cells
  ticks                  5
  allocated              2 cells
  freed                  0 cells
  most live              2 cells
  collections begun      1
  longest marking        0 ticks, of 1,000,000,004 allowed for
  deepest mark queue     0 links, of 1,000,000,002
  deepest barrier queue  0 links, of 3
  port conflicts         0
    store while marking  0
    load while marking   0
    while sweeping       0
  smallest free reserve  6 cells, at tick 5

OK: the workload kept to its limits, and never stalled.
WARNING: the heap is below its safe size of 777,777,786 cells, so this OK holds for this run only.
