# A hard case for the collector. Every live cell has two links to follow, and garbage is made as
# fast as the limit allows. Try it with --heap 2900 too.
live 1000
rate 1/4

chain = new
chain.left = chain
chain.right = chain
wait 1
repeat 998
  chain = new chain chain
  wait 3
end

repeat 100000
  scratch = new chain chain
  wait 3
end
