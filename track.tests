import ./sound { silence }

fn quiet(length: Size) -> List<Frame> { List.filled(length, silence) }

test "a track needs frames, and beats that are in order and inside it" {
  expect Track.new(8, [], []) fails :empty
  expect Track.new(8, quiet(9), [-1]) fails :beat_outside_track(0)
  expect Track.new(8, quiet(9), [0, 9]) fails :beat_outside_track(1)
  expect Track.new(8, quiet(9), [0, 4, 4]) fails :beat_out_of_order(2)
  expect Track.new(8, quiet(9), [5, 4]) fails :beat_out_of_order(1)
  expect Track.new(8, quiet(9), [0, 8]) succeeds
}

test "the next beat may be the position itself, or the track's start or end" {
  track = Track.new(8, quiet(8), [2, 5])
  expect List.filled_by(10, i => track.next_beat(i - 1)) == [0, 0, 2, 2, 5, 5, 5, 8, 8, 8]
}

test "a track without beats may be cut anywhere" {
  position = each(0..=8)
  expect Track.new(8, quiet(8), []).next_beat(position) == position
}

test "a steady tempo doesn't drift when a beat isn't a whole number of frames" {
  expect Track.with_tempo(10, quiet(21), 180.0, 1).beats.value == [1, 4, 8, 11, 14, 18]
}

test "a tempo that no track could have is refused" {
  tempo = each(0.0, -120.0, 601.0, 0.0 / 0.0, F64.infinity())
  expect Track.with_tempo(10, quiet(9), tempo) fails :impossible_tempo
}

test "a steady track's first beat has to be inside it" {
  first_beat = each(Int.min_value(), -1, 9, Int.max_value())
  expect Track.with_tempo(10, quiet(9), 120.0, first_beat) fails :beat_outside_track(0)
}

test "the slowest and fastest tempos work" {
  expect Track.with_tempo(10, quiet(4), 1e-200).beats.value == [0]
  expect Track.with_tempo(10, quiet(4), 600.0).beats.value == [0, 1, 2, 3]
}
