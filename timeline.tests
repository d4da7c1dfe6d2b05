import ./helpers { frames_of, ramp }

// Two tracks back to back from 2 to 7, and a third from 9 to 11.
fn three_tracks() -> Timeline {
  var timeline = Timeline(1, match_beats: false)
  expect timeline.append(ramp(10, 3), 2) == 2
  expect timeline.append(ramp(20, 2), 3) == 5
  expect timeline.append(ramp(30, 2), 9) == 9
  timeline
}

test "a time leads to the rest of the track that's playing then" {
  timeline = three_tracks()
  expect timeline.end() == 11
  expect timeline.frames_from(3) == frames_of([11, 12])[..]
  expect timeline.frames_from(5) == frames_of([20, 21])[..]
  expect timeline.frames_from(each(1, 7, 8, 11)) is none
}

test "stretches are trimmed to the times that were asked for" {
  expect three_tracks().stretches(3, 10) == [
    Stretch { start: 3, end: 5, track_number: 0, position: 1 },
    Stretch { start: 5, end: 7, track_number: 1, position: 0 },
    Stretch { start: 9, end: 10, track_number: 2, position: 0 },
  ]
}

test "only the tracks that have ended are forgotten" {
  var timeline = three_tracks()
  timeline.forget_before(6)
  expect timeline.slots.map(slot => slot.number) == [1, 2]
  timeline.forget_before(7)
  expect timeline.slots.map(slot => slot.number) == [2]
}

test "a track is forgotten once it has faded, even if an earlier one is still fading" {
  var timeline = Timeline(10, match_beats: false)
  for _ in 0..3 { _ = timeline.append(ramp(10, 50), 0) }
  expect timeline.skip(20)?.time == 20 and timeline.skip(23)?.time == 23

  (time, held) = each((24, [0, 1, 2][..]), (25, [0, 2][..]), (28, [0, 2][..]), (29, [2][..]))
  timeline.forget_before(time)
  expect timeline.slots.map(slot => slot.number) == held
}
