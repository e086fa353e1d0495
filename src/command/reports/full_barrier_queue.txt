Design
  live limit             3 cells
  rate limit             3 allocations in any 20 ticks
  registers              3, as named (more would need larger sizes)
  safe heap              9 cells
  safe mark queue        7 links
  safe barrier queue     4 links

Memory with 4-bit links
  heap                   90 bits
  free list              36 bits
  mark queue             12 bits
  barrier queue          16 bits
  registers              12 bits
  total                  166 bits

    tick  line  controller                 cell  engine           marks barrier   free
      11     9  a.left = nil                  1  snapshot             3       2      6
      12    10  b.left = nil                  2  skip 1               3       3      6
      13    11  c.left = nil                  3  skip 1               3       4      6
      14    12  wait                          -  skip 1               3       3      6

Run with 9 cells
  ticks                  21
  allocated              3 cells
  freed                  0 cells
  most live              3 cells
  collections begun      2
  longest marking        9 ticks, of 9 allowed for
  deepest mark queue     3 links, of 3
  deepest barrier queue  4 links, of 4
  port conflicts         0
    store while marking  0
    load while marking   0
    while sweeping       0
  smallest free reserve  6 cells, at tick 3

OK: the workload kept to its limits, and never stalled.
WARNING: the mark queue is below its safe size of 7 links, so this OK holds for this run only.
