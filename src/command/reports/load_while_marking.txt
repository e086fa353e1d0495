Design
  live limit             3 cells
  rate limit             3 allocations in any 8 ticks
  registers              2, as named (more would need larger sizes)
  safe heap              24 cells
  safe mark queue        6 links
  safe barrier queue     3 links

    tick  line  controller                 cell  engine           marks barrier   free
       6     6  wait                          -  snapshot             1       0      1
       7     7  b = a.left                    3  mark 3               0       0      1  conflict
       8     8  wait                          -  free 1               0       0      2
       9     8  wait                          -  free 2               0       0      3
      10     9  b = new nil nil               2  sweep 3              0       0      2
      11    10  b = new a b                   1  sweep 4              0       0      1

Run with 4 cells
  ticks                  11
  allocated              5 cells
  freed                  2 cells
  most live              3 cells
  collections begun      2
  longest marking        1 tick, of 8 allowed for
  deepest mark queue     1 link, of 6
  deepest barrier queue  0 links, of 3
  port conflicts         1
    store while marking  0
    load while marking   1
    while sweeping       0
  smallest free reserve  1 cell, at tick 3

OK: the workload kept to its limits, and never stalled.
WARNING: the heap is below its safe size of 24 cells, so this OK holds for this run only.
