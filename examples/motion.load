# A motion platform's controller, for 5,000 frames of 200 ticks. It keeps a queue of 500 planned
# poses, each with a record of actuator settings. A frame plans four poses and retires four.
live 1004
rate 8/200

oldest = new
newest = oldest
wait 48
repeat 500
  settings = new
  pose = new nil settings
  newest.left = pose
  newest = pose
  wait 46
end

wait 200

repeat 5000
  repeat 4
    settings = new
    pose = new nil settings
    newest.left = pose
    newest = pose
    oldest = oldest.left
  end

  # Look ahead along the queue, and link each pose's settings back to it.
  cursor = oldest
  repeat 40
    cursor = cursor.left
    settings = cursor.right
    settings.left = cursor
  end

  cursor = nil
  wait 58
end
