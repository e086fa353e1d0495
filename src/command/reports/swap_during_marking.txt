Design
  live limit             2 cells
  rate limit             2 allocations in any 20 ticks
  registers              2, as named (more would need larger sizes)
  swap                   allowed
  safe heap              6 cells
  safe mark queue        4 links
  safe barrier queue     3 links

Memory with 3-bit links
  heap                   48 bits
  free list              18 bits
  mark queue             12 bits
  barrier queue          9 bits
  registers              6 bits
  total                  93 bits

    tick  line  controller                 cell  engine           marks barrier   free
       8     7  wait                          -  snapshot             1       0      4
       9     8  swap parent.right child       2  give way 2           0       1      4  conflict
      10     9  child.left = nil              1  give way 1           0       0      4  conflict
      11    10  wait                          -  sweep 1              0       0      4
      12    10  wait                          -  sweep 2              0       0      4

Run with 6 cells
  ticks                  22
  allocated              2 cells
  freed                  0 cells
  most live              2 cells
  collections begun      3
  longest marking        2 ticks, of 6 allowed for
  deepest mark queue     2 links, of 4
  deepest barrier queue  1 link, of 3
  port conflicts         2
    store while marking  2
    load while marking   0
    while sweeping       0
  smallest free reserve  4 cells, at tick 2

OK: the workload kept to its limits, and never stalled.
