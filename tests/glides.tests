// How the volume moves while music plays. A frame is a millisecond.
import rewind { Report, Settings }
import ../helpers { fade_and_match, long_song, play_until, player_at, samples, short_song, timing }

test "the volume glides a step each frame, and stays where it arrives" {
  var player = player_at(100, fade_and_match, [long_song()])
  expect timing(player.set_volume(40)) == (120, 980)
  expect samples(player, [119, 120, 149, 179, 180, 1099, 1100, 4999])
    == [10_000, 9900, 7000, 4000, 4000, 4000, 4000, 4000]
}

test "a glide that retraces one that's under way reports where they part" {
  var player = player_at(100, fade_and_match, [long_song()])
  player.set_volume(40)
  play_until(edit player, 110)
  expect player.set_volume(70) == Report { time: 150, delay_frames: 40, delay: 40ms, redone: 960 }
  expect samples(player, [148, 149, 150, 151, 2000]) == [7100, 7000, 7000, 7000, 7000]
}

test "two glides that start on the same frame still report where they part" {
  var player = player_at(100, fade_and_match, [long_song()])
  expect timing(player.set_volume(20)) == (120, 980)
  expect timing(player.set_volume(0)) == (200, 900)
  expect samples(player, [120, 199, 200]) == [9900, 2000, 1900]
}

test "two glides report where they part even if the music ends before then" {
  var player = player_at(550, fade_and_match, [short_song()])
  expect timing(player.set_volume(20)) == (570, 30)
  play_until(edit player, 555)
  expect timing(player.set_volume(0)) == (650, 0)
  expect samples(player, [599]) == [7000]
}

test "a glide turns back from wherever it has got to" {
  var player = player_at(100, fade_and_match, [long_song()])
  player.set_volume(40)
  play_until(edit player, 110)
  expect timing(player.set_volume(100)) == (130, 980)
  expect samples(player, [129, 130, 139, 140]) == [9000, 9100, 10_000, 10_000]
}

test "setting the latest volume again doesn't disturb its glide" {
  var player = player_at(100, fade_and_match, [long_song()])
  player.set_volume(40)
  play_until(edit player, 110)
  expect timing(player.set_volume(40)) == (130, 0)
  expect samples(player, [130, 149, 179]) == [8900, 7000, 4000]
}

test "a glide runs on through a dropout" {
  settings = Settings { ..fade_and_match, fade: 10_000 }
  var player = player_at(100, settings, [long_song()]), out = List.filled(2019, rewind.silence)
  player.set_volume(0)
  expect player.play(edit out) == 1019
  expect samples(player, [2119]) == [8000]
}

test "the volume glides under a track that's only fading out" {
  var player = player_at(100, fade_and_match, [long_song()])
  player.skip()
  play_until(edit player, 510)
  expect timing(player.set_volume(0)) == (530, 69)
  expect samples(player, [529, 530, 579]) == [7000, 6831, 1000]
}
