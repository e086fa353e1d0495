Design
  live limit             3 cells
  rate limit             3 allocations in any 20 ticks
  registers              3, as named (more would need larger sizes)
  safe heap              9 cells
  safe mark queue        7 links
  safe barrier queue     4 links

    tick  line  controller                 cell  engine           marks barrier   free
      11     9  c.left = nil                  3  snapshot             3       2      6
      12    10  wait                          -  mark 1               5       1      6
      13    10  wait                          -  mark 2               7       0      6
      14    10  wait                          -  skip 1               6       0      6

Run with 9 cells
  ticks                  21
  allocated              3 cells
  freed                  0 cells
  most live              3 cells
  collections begun      2
  longest marking        9 ticks, of 9 allowed for
  deepest mark queue     7 links, of 7
  deepest barrier queue  2 links, of 4
  port conflicts         0
    store while marking  0
    load while marking   0
    while sweeping       0
  smallest free reserve  6 cells, at tick 5

OK: the workload kept to its limits, and never stalled.
