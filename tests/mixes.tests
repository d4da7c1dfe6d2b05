// Fades and matched beats. A frame is a millisecond.
import rewind { Settings, Track }
import ../helpers {
  fade_and_match, fade_only, hear, inverted_song, level_track, long_song, loud_fast_song, loud_song,
  play_until, player_at, samples, short_announcement, short_song, stretch, timing, unfilled_player,
}

test "a skipped track fades out while the next fades in" {
  var player = player_at(100, fade_and_match, [long_song(), inverted_song()])
  expect timing(player.skip()) == (500, 600)
  expect samples(player, [499, 500, 549, 599]) == [10_000, 9800, 0, -10_000]
  expect player.stretches() == [stretch(0, 100, 599, 100), stretch(1, 500, 1100, 140)]
  expect player.remaining() == 5260
}

test "a mix is made and redone even when the volume is 0" {
  var player = unfilled_player(fade_and_match, [short_song(), loud_fast_song()])
  player.set_volume(0)
  play_until(edit player, 100)
  expect timing(player.skip()) == (250, 850)
  expect player.stretches() == [stretch(0, 100, 349, 100), stretch(1, 250, 1100, 140)]
  expect hear(edit player, 1000).all(frame => frame == rewind.silence)
}

test "a skip ends the track that has begun in the margin, and not the one that's heard" {
  tracks = [short_song(), loud_fast_song(), short_announcement()]
  var player = player_at(581, fade_and_match, tracks)
  expect timing(player.skip()) == (740, 841)
  expect player.stretches()
    == [stretch(0, 581, 600, 581), stretch(1, 600, 839, 0), stretch(2, 740, 1040, 0)]
}

test "without Match beats, the next track enters at its first frame" {
  var player = player_at(100, fade_only, [long_song(), inverted_song()])
  expect timing(player.skip()) == (500, 600)
  expect samples(player, [499, 500, 549, 599]) == [10_000, 9800, 0, -10_000]
  expect player.stretches() == [stretch(0, 100, 599, 100), stretch(1, 500, 1100, 0)]
  expect player.remaining() == 5400
}

test "beats are matched even with no fade" {
  settings = Settings { ..fade_and_match, fade: each(0, 1) }
  var player = player_at(100, settings, [long_song(), inverted_song()])
  player.skip()
  expect player.stretches() == [stretch(0, 100, 500, 100), stretch(1, 500, 1100, 140)]
  expect samples(player, [499, 500]) == [10_000, -10_000]
}

test "a lead-in is left out only if it's at most two seconds long" {
  (beat, position, remaining) = each((2000, 2000, 3400), (2001, 0, 5400))
  var player = player_at(100, fade_and_match, [long_song(), level_track(-10_000, [beat])])
  player.skip()
  expect player.stretches()[1] == stretch(1, 500, 1100, position)
  expect player.remaining() == remaining
}

test "a lead-in is left out even if it's nearly all of the track" {
  var player =
    player_at(100, fade_and_match, [long_song(), level_track(-10_000, [1990], length: 2000)])
  player.skip()
  expect player.stretches()[1] == stretch(1, 500, 510, 1990)
}

test "a track that's queued after a skip is matched only if it's in time for the first frame" {
  (now, start, position) = each((230, 250, 140), (231, 251, 0))
  var player = player_at(100, fade_and_match, [short_song()])
  expect player.skip().time == 250
  play_until(edit player, now)
  expect timing(player.enqueue(loud_fast_song())) == (start, 980)
  expect player.stretches()[1..] == [stretch(1, start, now + 1000, position)]
}

test "a track that entered at its first beat is next skipped on one of its own" {
  var player = player_at(100, fade_and_match, [long_song(), inverted_song(), loud_song()])
  player.skip()
  play_until(edit player, 510)
  expect player.skip().time == 900
  expect player.stretches()[1..] == [stretch(1, 510, 999, 150), stretch(2, 900, 1510, 60)]
}

test "a track that a second press drops is never heard" {
  var player = player_at(100, fade_and_match, [long_song(), inverted_song(), loud_song()])
  expect timing(player.skip()) == (500, 600) and timing(player.skip()) == (500, 600)
  expect samples(player, [500, 549, 599]) == [10_100, 15_000, 20_000]
  expect player.stretches() == [stretch(0, 100, 599, 100), stretch(2, 500, 1100, 60)]
}

test "a track that's skipped as it rises fades from the share that it had" {
  var player = player_at(100, fade_and_match, [long_song(), level_track(10_000, []), loud_song()])
  player.skip()
  play_until(edit player, 510)
  expect timing(player.skip()) == (530, 980)
  expect samples(player, [529, 530, 559, 599, 629]) == [10_000, 10_000, 10_000, 14_000, 20_000]
  expect player.stretches()
    == [stretch(0, 510, 599, 510), stretch(1, 510, 559, 10), stretch(2, 530, 1510, 60)]
}

test "the last track fades to silence, and one that's queued later doesn't wait for it" {
  var player = player_at(100, fade_and_match, [long_song()])
  expect timing(player.skip()) == (500, 600)
  expect samples(player, [549, 598, 599]) == [5000, 100, 0]
  expect player.remaining() == 499
  expect player.skip() fails rewind.NothingToSkip {}

  expect timing(player.enqueue(inverted_song())) == (500, 600)
  expect samples(player, [499, 500, 549, 599]) == [10_000, 9800, 0, -10_000]
  expect player.stretches() == [stretch(0, 100, 599, 100), stretch(1, 500, 1100, 140)]
}

// It runs out 40 frames after its last beat, which is less than a fade.
fn abrupt_song() -> Track { level_track(10_000, [0, 500], length: 540) }

test "a fade stops when the track's frames run out, and the rise goes on" {
  var player = player_at(100, fade_and_match, [abrupt_song(), inverted_song()])
  expect player.skip().time == 500
  expect samples(player, [539, 540, 599]) == [2000, -4100, -10_000]
}

test "a skip that lands on a track's end makes no mix" {
  var player = player_at(490, fade_and_match, [abrupt_song(), inverted_song()])
  expect timing(player.skip()) == (540, 0)
  expect player.stretches() == [stretch(0, 490, 540, 490), stretch(1, 540, 1490, 0)]
  expect samples(player, [539, 540]) == [10_000, -10_000]
}

test "the rise carries on from one track to the next" {
  var player =
    player_at(100, fade_and_match, [long_song(), level_track(-10_000, [], length: 30), loud_song()])
  player.skip()
  expect samples(player, [529, 530, 599]) == [4000, 13_100, 20_000]
}

test "a track that's queued during a fade joins the rise where it has got to" {
  var player = player_at(100, fade_and_match, [long_song()])
  player.skip()
  play_until(edit player, 510)
  expect timing(player.enqueue(inverted_song())) == (530, 980)
  expect player.stretches() == [stretch(0, 510, 599, 510), stretch(1, 530, 1510, 0)]
  expect samples(player, [529, 530, 599]) == [7000, 3800, -10_000]
}

test "a track joins the rise even after a gap" {
  var player = player_at(400, Settings { ..fade_and_match, fade: 1000 }, [short_song()])
  expect timing(player.skip()) == (500, 100)
  play_until(edit player, 679)
  expect player.remaining() == 0
  expect timing(player.enqueue(loud_fast_song())) == (699, 980)
  expect samples(player, [698, 699, 1499]) == [0, 4000, 20_000]
}

test "a mix runs on through a dropout" {
  settings = Settings { ..fade_and_match, fade: 2000 }
  var player = player_at(100, settings, [long_song(), inverted_song()])
  var out = List.filled(1399, rewind.silence)
  player.skip()
  expect player.play(edit out) == 399
  expect samples(player, [1499, 1999]) == [0, -5000]
}

test "a mix of the loudest samples doesn't clip" {
  level: i16 = each(32_767, -32_767)
  var player = player_at(100, fade_and_match, List.filled(4, level_track(level, [])))
  for time in [100, 150, 175] {
    play_until(edit player, time)
    player.skip()
  }

  expect hear(edit player, 1000).all(frame => Int(frame.left) * Int(level) > 0)
}
