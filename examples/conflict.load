# The controller overwrites the only link to a cell in the very tick that the engine reads that
# link. The cell is still marked. To watch, pass --trace 1-16.
live 2
rate 2/20

parent = new
parent = new parent nil
wait 5
child = parent.left  # The snapshot is taken in this tick, too early to see child.
parent.left = nil    # Both ports touch the parent.
wait 7
