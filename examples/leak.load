# A log that gains a record in every frame, and is never trimmed.
live 100
rate 2/50

repeat 1000
  sample = new
  log = new log nil
  wait 48
end
