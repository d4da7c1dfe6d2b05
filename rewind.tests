import ./helpers {
  fade_and_match, frames_of, hear, loud_fast_song, player_at, ramp, samples, short_announcement,
  short_song, stale_frames, stretch, test_rate, timing,
}

// A ring that's small enough for a test to list its frames.
const tiny = Settings { sample_rate: test_rate, depth: 10, margin: 2 }

test "queued tracks play without a gap, and then there's silence" {
  var player = player_at(0, tiny, [ramp(10, 3), ramp(20, 4)])
  expect player.remaining() == 7
  expect hear(edit player, 9) == frames_of([10, 11, 12, 20, 21, 22, 23, 0, 0])
  expect player.remaining() == 0
}

test "a fill adds only what has been played, and remembers where it came from" {
  var player = player_at(0, tiny, [ramp(10, 6), ramp(20, 30)])
  _ = hear(edit player, 4)
  expect player.fill() == 4 and player.fill() == 0
  expect player.stretches() == [
    Stretch { start: 4, end: 6, track_number: 0, position: 4 },
    Stretch { start: 6, end: 14, track_number: 1, position: 0 },
  ]
}

test "a stall that outlasts the buffer is reported, and the music keeps its place" {
  var player = player_at(0, tiny, [ramp(10, 12), ramp(50, 9)]), out = stale_frames(13)
  expect player.play(edit out) == 3
  expect out == frames_of([10, 11, 12, 13, 14, 15, 16, 17, 18, 19, 0, 0, 0])
  player.fill()
  expect hear(edit player, 2) == frames_of([51, 52])
}

test "a track that falls wholly in a dropout is never heard" {
  tracks = [short_song(), short_song(), short_announcement(), loud_fast_song()]
  var player = player_at(0, fade_and_match, tracks), out = stale_frames(1550)
  expect player.play(edit out) == 550
  expect out == frames_of(List.filled(1000, 10_000) + List.filled(550, 0))
  player.fill()
  expect player.stretches() == [stretch(3, 1550, 2550, 50)]
}

test "playing no frames changes nothing" {
  var player = player_at(100, fade_and_match, [short_song()])
  expect hear(edit player, 0).is_empty()
  expect (player.now(), player.buffered(), player.remaining()) == (100, 1000, 500)
  expect player.fill() == 0
}

test "a track that's queued into silence starts just after the margin" {
  var player = player_at(0, tiny, [ramp(10, 1)])
  expect player.enqueue(ramp(20, 3)) == Report { time: 2, delay_frames: 2, delay: 2ms, redone: 3 }
  expect hear(edit player, 6) == frames_of([10, 0, 20, 21, 22, 0])
}

test "a track that's queued beyond the buffer redoes nothing" {
  var player = player_at(0, tiny, [ramp(10, 15)])
  report = player.enqueue(ramp(50, 3))
  expect report == Report { time: 15, delay_frames: 15, delay: 15ms, redone: 0 }
}

test "a track at another sample rate is refused" {
  var player = player_at(0, tiny, [])
  other = Track.new(44_100, frames_of([1]), [])
  expect player.enqueue(other) fails WrongSampleRate { track: 44_100, player: 1000 }
  expect player.remaining() == 0
}

test "a track is let go once it has been played" {
  var player = player_at(0, tiny, [ramp(10, 3), ramp(20, 30)])
  _ = hear(edit player, 3)
  player.fill()
  expect player.timeline.frames_from(0) is none
}

test "a volume change is heard right after the margin" {
  var player = player_at(0, tiny, [ramp(100, 30)])
  _ = hear(edit player, 1)
  expect player.set_volume(0) == Report { time: 3, delay_frames: 2, delay: 2ms, redone: 7 }
  expect player.buffered() == 9
  expect hear(edit player, 4) == frames_of([101, 102, 0, 0])
}

test "sound is remade from its source, so muting loses nothing" {
  var player = player_at(0, tiny, [ramp(100, 30)])
  player.set_volume(0)
  _ = hear(edit player, 1)
  player.set_volume(100)
  expect hear(edit player, 4) == frames_of([101, 0, 103, 104])
}

test "a volume change doesn't redo silence, or sound that's at that volume already" {
  var player = player_at(0, tiny, [ramp(100, 5)])
  expect player.set_volume(100).redone == 0
  expect player.set_volume(50).redone == 3
}

test "a command has less delay than the margin when less than that is buffered" {
  var player = player_at(0, tiny, [ramp(100, 30)])
  _ = hear(edit player, 9)
  expect player.set_volume(50) == Report { time: 10, delay_frames: 1, delay: 1ms, redone: 0 }
  player.fill()
  expect hear(edit player, 2) == frames_of([109, 55])
}

test "with a margin as large as the depth, each command waits for all the buffered sound" {
  settings = Settings { ..fade_and_match, margin: 1000 }
  var player = player_at(100, settings, [loud_fast_song(), short_song()])
  expect timing(player.set_volume(40)) == (1100, 0)
  expect timing(player.skip()) == (1340, 0)
  expect samples(player, [1099, 1100]) == [20_000, 19_800]
}

test "a skip lands on a beat that's just outside the margin" {
  var player = player_at(0, tiny, [ramp(10, 20, [0, 4, 8]), ramp(50, 20)])
  _ = hear(edit player, 2)
  expect player.skip() == Report { time: 4, delay_frames: 2, delay: 2ms, redone: 6 }
  expect hear(edit player, 4) == frames_of([12, 13, 50, 51])
}

test "a skip passes over a beat that's just inside the margin" {
  var player = player_at(0, tiny, [ramp(10, 20, [0, 4, 8]), ramp(50, 20)])
  _ = hear(edit player, 3)
  expect player.skip() == Report { time: 8, delay_frames: 5, delay: 5ms, redone: 2 }
  expect hear(edit player, 7) == frames_of([13, 14, 15, 16, 17, 50, 51])
}

test "a skip waits for a beat that's beyond the buffer" {
  var player = player_at(0, tiny, [ramp(10, 20, [0, 12]), ramp(50, 20)])
  expect player.skip() == Report { time: 12, delay_frames: 12, delay: 12ms, redone: 0 }
  _ = hear(edit player, 10)
  player.fill()
  expect hear(edit player, 4) == frames_of([20, 21, 50, 51])
}

test "a skip after the last beat lands on the end of the track" {
  var player = player_at(0, tiny, [ramp(10, 4, [1]), ramp(50, 20)])
  expect player.skip() == Report { time: 4, delay_frames: 4, delay: 4ms, redone: 0 }
  expect hear(edit player, 5) == frames_of([10, 11, 12, 13, 50])
}

test "where two tracks meet at the first frame that can be changed, a skip drops the second" {
  var player = player_at(0, tiny, [ramp(10, 2, [1]), ramp(50, 20, [5]), ramp(80, 20)])
  expect player.skip() == Report { time: 2, delay_frames: 2, delay: 2ms, redone: 8 }
  expect hear(edit player, 4) == frames_of([10, 11, 80, 81])
}

test "a skip that removes nothing still counts, so the next one drops the track after" {
  var player = player_at(0, tiny, [ramp(10, 4, [1]), ramp(50, 20, [5]), ramp(80, 20)])
  expect player.skip().redone == 0
  _ = hear(edit player, 1)
  player.fill()
  expect player.skip() == Report { time: 4, delay_frames: 3, delay: 3ms, redone: 7 }
  expect hear(edit player, 5) == frames_of([11, 12, 13, 80, 81])
}

test "two quick skips pass two tracks on the same beat" {
  var player = player_at(0, tiny, [ramp(10, 20, [3]), ramp(50, 20, [2]), ramp(80, 20)])
  expect player.skip().time == 3 and player.skip().time == 3
  expect hear(edit player, 5) == frames_of([10, 11, 12, 80, 81])
}

test "a track keeps its own beats when a skip has moved it and a fill has dropped the one before" {
  var player =
    player_at(0, tiny, [ramp(10, 20, [0, 3, 6, 9]), ramp(50, 20, [1, 5, 9]), ramp(80, 20)])
  expect player.skip().time == 3
  _ = hear(edit player, 4)
  player.fill()
  expect player.skip().time == 3 + 5
  expect hear(edit player, 6) == frames_of([51, 52, 53, 54, 80, 81])
}

test "a volume change can overtake a skip without undoing it" {
  var player = player_at(0, tiny, [ramp(100, 20, [3]), ramp(200, 20)])
  expect player.skip().time == 3 and player.set_volume(50).time == 2
  expect hear(edit player, 4) == frames_of([100, 101, 51, 100])
}

test "skipping the last track leaves silence, and nothing more to skip" {
  var player = player_at(0, tiny, [ramp(10, 6, [3])])
  expect player.skip().redone == 3
  expect player.skip() fails NothingToSkip {}
  expect hear(edit player, 7) == frames_of([10, 11, 12, 0, 0, 0, 0])
}

test "nothing remains of a track that's skipped before it starts" {
  // The music has run out, or it does so inside the margin.
  (played, music_left) = each((0, 1), (3, 0))
  var player = player_at(0, tiny, [ramp(10, 1)])
  _ = hear(edit player, played)
  player.enqueue(ramp(50, 20, [5]))
  player.skip()
  expect player.remaining() == music_left
}

test "a track that ends inside the margin can't be skipped" {
  var player = player_at(0, tiny, [ramp(10, 2, [1])])
  expect player.skip() fails NothingToSkip {}
}

test "a delay that isn't a whole number of microseconds is rounded down" {
  var player = Player(Settings { ..tiny, sample_rate: 44_100 })
  player.enqueue(Track(44_100, frames_of([1, 2, 3]), []))
  player.fill()
  expect player.set_volume(50).delay == 45us
}

test "a delay of minutes is as exact as a short one" {
  var player = Player(Settings { ..tiny, sample_rate: 44_100 })
  second_and_a_frame = Track(44_100, List.filled(44_101, silence), [])
  for _ in 0..200 { player.enqueue(second_and_a_frame) }
  expect player.enqueue(second_and_a_frame).delay == 200s + 4535us
}

test "a refused command says why" {
  wrong_rate = WrongSampleRate { track: 44_100, player: 48_000 }
  expect wrong_rate.text() == "the track is at 44100 Hz, but the player is at 48000 Hz"
  expect NothingToSkip {}.text() == "there's no track left to skip"
  expect NotRemovable { track_number: 3 }.text()
    == "track 3 isn't in the queue, or it's too late to remove it"
}
