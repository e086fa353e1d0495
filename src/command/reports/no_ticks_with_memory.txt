Design
  live limit             100 cells
  rate limit             1 allocation in any 4 ticks
  registers              16
  safe heap              347 cells
  safe mark queue        149 links
  safe barrier queue     17 links

Memory with 9-bit links
  heap                   5,120 bits
  free list              2,304 bits
  mark queue             1,341 bits
  barrier queue          9,000,000,000,000 bits
  registers              144 bits
  total                  9,000,000,008,909 bits

