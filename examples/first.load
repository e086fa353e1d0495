# Each frame builds a list of three records, edits it, and drops it.
live 3
rate 1/4

repeat 100
  repeat 3
    head = new head nil
    wait 3
  end
  next = head.left
  next.right = head
  head = nil
  next = nil
  wait 5
end
