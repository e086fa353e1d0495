Design
  live limit             2 cells
  rate limit             3 allocations in any 4 ticks
  registers              2, as named (more would need larger sizes)
  swap                   allowed
  safe heap              146 cells
  safe mark queue        4 links
  safe barrier queue     3 links

    tick  line  controller                 cell  engine           marks barrier   free
       1     3  allow = new nil nil           1  snapshot             0       0    145
       2     4  swap = new allow nil          2  sweep 1              0       0    144
       3     5  swap swap.left swap           2  sweep 2              0       0    144  conflict
       4     6  allow = new swap nil          3  sweep 3              0       0    143  conflict

Run with 146 cells
  ticks                  34
  allocated              3 cells
  freed                  0 cells
  most live              2 cells
  collections begun      1
  longest marking        0 ticks, of 6 allowed for
  deepest mark queue     0 links, of 4
  deepest barrier queue  0 links, of 3
  port conflicts         2
    store while marking  0
    load while marking   0
    while sweeping       2
  smallest free reserve  143 cells, at tick 4

OK: the workload kept to its limits, and never stalled.
