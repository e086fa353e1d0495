Design
  live limit             3 cells
  rate limit             3 allocations in any 20 ticks
  registers              4
  swap                   allowed
  safe heap              9 cells
  safe mark queue        8 links
  safe barrier queue     4 links

    tick  line  controller                 cell  engine           marks barrier   free
      10     9  wait                          -  sweep 9              0       0      6
      11    10  swap a.left b                 3  snapshot             1       1      6
      12    11  swap b.left a                 2  give way 2           1       1      6  conflict
      13    12  swap a.left b                 1  give way 1           1       0      6  conflict
      14    13  b = a.left                    1  skip 3               0       0      6
      15    14  b = b.left                    2  sweep 1              0       0      6
      16    15  b.right = nil                 3  sweep 2              0       0      6
      17    16  wait                          -  sweep 3              0       0      6

Run with 9 cells
  ticks                  28
  allocated              3 cells
  freed                  0 cells
  most live              3 cells
  collections begun      3
  longest marking        4 ticks, of 10 allowed for
  deepest mark queue     2 links, of 8
  deepest barrier queue  1 link, of 4
  port conflicts         2
    store while marking  2
    load while marking   0
    while sweeping       0
  smallest free reserve  6 cells, at tick 3

OK: the workload kept to its limits, and never stalled.
