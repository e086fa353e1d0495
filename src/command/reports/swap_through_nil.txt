Design
  live limit             1 cell
  rate limit             1 allocation in any 10 ticks
  registers              2, as named (more would need larger sizes)
  swap                   allowed
  safe heap              3 cells
  safe mark queue        3 links
  safe barrier queue     2 links

Run with 3 cells
  ticks                  2
  allocated              1 cell
  freed                  0 cells
  most live              1 cell
  collections begun      1
  longest marking        0 ticks, of 4 allowed for
  deepest mark queue     0 links, of 3
  deepest barrier queue  0 links, of 2
  port conflicts         1
    store while marking  0
    load while marking   0
    while sweeping       1
  smallest free reserve  2 cells, at tick 1

NIL LINK at tick 3, line 6: the register doesn't hold a cell.
