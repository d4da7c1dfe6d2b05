test "half volume halves both channels" {
  expect Frame { left: 1000, right: -32768 }.at_volume(50) == Frame { left: 500, right: -16384 }
}

test "full volume changes nothing, and no volume is silent" (frame: Frame) {
  expect frame.at_volume(100) == frame
  expect frame.at_volume(0) == silence
}

test "a scaled sample is within one step of the exact product" (frame: Frame, volume: Volume) {
  scaled = frame.at_volume(volume)
  expect (Int(scaled.left) * 100 - Int(frame.left) * volume).abs() <= 100
  expect (Int(scaled.right) * 100 - Int(frame.right) * volume).abs() <= 100
}

test "a run is scaled as its frames are" (source: List<Frame>, volume: Volume) {
  var target = List.filled(source.size, Frame { left: 1, right: 1 })
  copy_at_volume(source, volume, edit target)
  expect target == source.map(frame => frame.at_volume(volume))
}

test "a glide that passes through a whole volume sounds just like it" (
  frame: Frame,
  volume: Volume,
  steps: Steps,
) {
  expect frame.at_level(volume * steps, steps) == frame.at_volume(volume)
}
