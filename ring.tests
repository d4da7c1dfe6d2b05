import ./helpers { frames_of, stale_frames }

fn Ring.hear(edit self, count: Size) -> (List<Frame>, Int) {
  var out = stale_frames(count)
  missing = @play(edit out)
  (out, missing)
}

test "frames come out in order, wherever the ring wraps" {
  var ring = Ring.new(4, 1)
  start = each(0..=4)
  ring.write_silence(0, start)
  _ = ring.hear(start)

  ring.write(start, frames_of([1, 2, 3, 4]), 100)
  expect ring.hear(4) == (frames_of([1, 2, 3, 4]), 0)
}

test "a rewrite changes only its own frames" {
  var ring = Ring.new(6, 1)
  start = each(0..=6)
  ring.write_silence(0, start)
  _ = ring.hear(start)

  ring.write(start, frames_of([1, 2, 3, 4, 5, 6]), 100)
  ring.write(start + 1, frames_of([20, 30]), 50)
  ring.write_silence(start + 3, start + 5)
  expect ring.hear(6) == (frames_of([1, 10, 15, 0, 0, 6]), 0)
}

test "the margin covers only what has been written" {
  var ring = Ring.new(8, 3)
  expect ring.first_changeable() == 0
  ring.write_silence(0, 2)
  expect ring.first_changeable() == 2
  ring.write_silence(2, 8)
  expect ring.first_changeable() == 3
}

test "a ring that runs dry plays silence, and time goes on" {
  var ring = Ring.new(4, 1)
  ring.write(0, frames_of([1, 2]), 100)
  expect ring.hear(7) == (frames_of([1, 2, 0, 0, 0, 0, 0]), 5)
  expect ring.played == 7 and ring.buffered() == 0

  ring.write(7, frames_of([3, 4, 5, 6]), 100)
  expect ring.hear(4) == (frames_of([3, 4, 5, 6]), 0)
}
