import ./sound { silence }

fn quiet(length: Size) -> List<Frame> { List.filled(length, silence) }

test "a track needs frames, and beats that are in order and inside it" {
  expect Track.new(8, [], []) fails :empty
  expect Track.new(8, quiet(9), [-1]) fails :beat_outside_track(0)
  expect Track.new(8, quiet(9), [0, 9]) fails :beat_outside_track(1)
  expect Track.new(8, quiet(9), [0, 4, 4]) fails :beat_out_of_order(2)
  expect Track.new(8, quiet(9), [5, 4]) fails :beat_out_of_order(1)
  expect Track.new(8, quiet(9), [0, 8]) succeeds
}

test "the next beat may be the position itself, or the track's start or end" {
  track = Track.new(8, quiet(8), [2, 5])
  expect List.filled_by(10, i => track.next_beat(i - 1)) == [0, 0, 2, 2, 5, 5, 5, 8, 8, 8]
}

test "a track without beats may be cut anywhere" {
  position = each(0..=8)
  expect Track.new(8, quiet(8), []).next_beat(position) == position
}

test "a frame that's more than two seconds before the next beat or the end is a beat itself" {
  track = Track.new(1, quiet(12), [4, 8])
  expect List.filled_by(13, i => track.next_beat(i)) == [0, 1, 4, 4, 4, 5, 8, 8, 8, 9, 12, 12, 12]
  expect track.beats.value == [4, 8]
}

test "a beat is waited for even where two seconds are too many frames to count" {
  expect Track.new(Int.max_value(), quiet(8), [5]).next_beat(1) == 5
}

test "a steady tempo doesn't drift when a beat isn't a whole number of frames" {
  expect Track.with_tempo(10, quiet(21), 180.0, 1).beats.value == [1, 4, 8, 11, 14, 18]
}

// Checks a tempo in whole numbers, so that no rounding is shared with the code. Beat k belongs
// k * 6000 * rate / hundredths frames after the first, where the tempo is in hundredths of a beat a
// minute. Distances are multiplied by 2 * hundredths, which makes half a frame `hundredths`.
fn check_tempo(rate: Int, length: Size, hundredths: Int, first_beat: Int) {
  beats = Track.with_tempo(rate, quiet(length), F64(hundredths) / 100.0, first_beat).beats
  for count, beat in beats.value {
    expect (2 * hundredths * (beat - first_beat) - 12_000 * rate * count).abs() <= hundredths
  }

  // No beat is missing at the end, since the next one is nearest to a frame beyond the track.
  expect 12_000 * rate * beats.size >= 2 * hundredths * (length - first_beat) - hundredths
}

test "a steady tempo is still on the nearest frame at the end of a song" {
  set_time_limit(120s)
  (rate, hundredths) = each((44_100, 12_800), (44_100, 17_400), (48_000, 14_000), (48_000, 12_753))
  check_tempo(rate, 7 * 60 * rate, hundredths, 12_345)
}

test "any steady tempo has every beat, each on the nearest frame" (
  extra_rate: u8,
  last_frame: u16,
  slack: u16,
  offset: u16,
) {
  rate = Int(extra_rate) + 1
  length = Int(last_frame) + 1
  fastest = 6000 * rate
  check_tempo(rate, length, 1 + Int(slack) * (fastest - 1) / 65_535, Int(offset) % length)
}

test "a beat that rounds to the end of the track is left out" {
  expect Track.with_tempo(10, quiet(7), 180.0).beats.value == [0, 3]
  expect Track.with_tempo(10, quiet(8), 180.0).beats.value == [0, 3, 7]
}

test "a tempo that no track could have is refused" {
  tempo = each(0.0, -120.0, 601.0, 0.0 / 0.0, F64.infinity())
  expect Track.with_tempo(10, quiet(9), tempo) fails :impossible_tempo
}

test "a steady track's first beat has to be inside it" {
  first_beat = each(Int.min_value(), -1, 9, Int.max_value())
  expect Track.with_tempo(10, quiet(9), 120.0, first_beat) fails :beat_outside_track(0)
}

test "the slowest and fastest tempos work" {
  expect Track.with_tempo(10, quiet(4), 1e-200).beats.value == [0]
  expect Track.with_tempo(10, quiet(4), 600.0).beats.value == [0, 1, 2, 3]
}

test "a refused track says why" {
  expect BadTrack.empty.text() == "the track has no frames"
  expect BadTrack.beat_outside_track(2).text() == "beat 2 is outside the track"
  expect BadTrack.beat_out_of_order(3).text() == "beat 3 isn't later than the one before it"
  expect BadTrack.impossible_tempo.text()
    == "the tempo has to be above 0, and at most one beat for each frame"
}

test "a lead-in is counted at the largest sample rate, where doubling it would overflow" {
  expect Track(Int.max_value(), quiet(3), [2]).lead_in() == 2
}
