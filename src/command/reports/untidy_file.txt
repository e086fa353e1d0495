Design
  live limit             3 cells
  rate limit             1 allocation in any 4 ticks
  registers              1, as named (more would need larger sizes)
  safe heap              12 cells
  safe mark queue        5 links
  safe barrier queue     2 links

    tick  line  controller                 cell  engine           marks barrier   free
       9     5  head = new head nil           3  sweep 8              0       0      9
      10     6  wait                          -  sweep 9              0       0      9
      11     6  wait                          -  sweep 10             0       0      9
      12     6  wait                          -  sweep 11             0       0      9

Run with 12 cells
  ticks                  26
  allocated              6 cells
  freed                  3 cells
  most live              3 cells
  collections begun      2
  longest marking        0 ticks, of 7 allowed for
  deepest mark queue     0 links, of 5
  deepest barrier queue  0 links, of 2
  port conflicts         0
    store while marking  0
    load while marking   0
    while sweeping       0
  smallest free reserve  8 cells, at tick 14

OK: the workload kept to its limits, and never stalled.
