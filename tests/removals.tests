// Taking a track out of the queue. A frame is a millisecond.
import rewind { NotRemovable, NothingToSkip, Player, Report, Settings }
import ../helpers {
  announcement, fade_and_match, fade_only, jingle, long_song, loud_song, no_mixing, play_until,
  player_at, refusal, samples, short_song, stretch, timing, unfilled_player,
}

fn check_refused(edit player: Player, track_number: Int) {
  before = (player.stretches(), player.remaining(), player.buffered())
  expect player.remove(track_number) fails NotRemovable { .. }
  expect refusal(edit player, track_number)
    == "track {track_number} isn't in the queue, or it's too late to remove it"
  expect (player.stretches(), player.remaining(), player.buffered()) == before
}

test "the next track starts where a removed one would have, with no mix, and keeps its number" {
  var player =
    player_at(100, each(no_mixing, fade_and_match), [short_song(), jingle(), loud_song()])
  expect player.remove(1) == Report { time: 600, delay_frames: 500, delay: 500ms, redone: 500 }
  expect samples(player, [599, 600]) == [10_000, 20_000]
  expect player.stretches() == [stretch(0, 100, 600, 100), stretch(2, 600, 1100, 0)]
  expect player.remaining() == 5500

  expect player.enqueue(announcement()).time == 5600
  play_until(edit player, 5600)
  expect player.stretches() == [stretch(3, 5600, 6600, 0)]
}

test "removing a track that's beyond the buffer redoes nothing" {
  var player = player_at(100, no_mixing, [short_song(), loud_song(), jingle()])
  stretches = player.stretches()
  expect player.remaining() == 5800
  expect timing(player.remove(2)) == (5600, 0)
  expect player.stretches() == stretches and player.remaining() == 5500
}

test "removing the last track leaves silence, and its number isn't used again" {
  var player = player_at(100, no_mixing, [short_song(), jingle()])
  expect timing(player.remove(1)) == (600, 300)
  expect samples(player, [599, 600, 899, 1099]) == [10_000, 0, 0, 0]
  expect player.remaining() == 500

  expect timing(player.enqueue(loud_song())) == (600, 500)
  expect player.stretches()[1..] == [stretch(2, 600, 1100, 0)]
}

test "a track that's playing, or a number that no track has, is refused" {
  var player = player_at(100, no_mixing, [short_song(), jingle(), loud_song()])
  check_refused(edit player, each(0, 3, -1, Int.min_value(), Int.max_value()))
}

test "a track can't be removed twice" {
  var player = player_at(100, no_mixing, [short_song(), jingle(), loud_song()])
  player.remove(1)
  check_refused(edit player, 1)
  expect player.remove(1) fails NotRemovable { track_number: 1 }
}

test "a track that has been skipped can't be removed" {
  var player = player_at(100, no_mixing, [short_song(), jingle(), loud_song()])
  player.skip()
  player.skip()
  check_refused(edit player, 1)
}

test "a track that's over can't be removed" {
  var player = player_at(100, no_mixing, [short_song(), jingle(), loud_song()])
  play_until(edit player, 1000)
  check_refused(edit player, 1)
}

test "a track can be removed until its first frame is inside the margin" {
  var player = each(
    player_at(580, no_mixing, [short_song(), jingle(), loud_song()]),
    player_at(580, fade_only, [short_song(), long_song()]),
  )

  var later = copy player
  expect player.remove(1) == Report { time: 600, delay_frames: 20, delay: 20ms, redone: 980 }

  play_until(edit later, each(581, 600))
  check_refused(edit later, 1)
  check_refused(edit later, 7)  // The same words fit a track that was never queued.
}

test "a track that began in a dropout can't be removed, but one that's due as it ends can" {
  settings = Settings { ..no_mixing, match_beats: true }
  var player = unfilled_player(settings, [short_song(), jingle(), loud_song()]), later = copy player
  var out = List.filled(601, rewind.silence)
  expect player.play(edit out[..600]) == 600
  expect timing(player.remove(1)) == (600, 0)
  expect samples(player, [600]) == [20_000]

  expect later.play(edit out) == 601
  check_refused(edit later, 1)
}

test "a skip spends no press on a removed track" {
  var player = player_at(100, no_mixing, [short_song(), jingle(), loud_song(), announcement()])
  expect timing(player.remove(2)) == (900, 200)
  expect player.skip().time == 250
  expect player.stretches()
    == [stretch(0, 100, 250, 100), stretch(1, 250, 550, 0), stretch(3, 550, 1100, 0)]

  expect player.skip().time == 250
  expect player.stretches() == [stretch(0, 100, 250, 100), stretch(3, 250, 1100, 0)]

  expect player.skip().time == 250
  expect player.stretches() == [stretch(0, 100, 250, 100)]
  expect player.skip() fails NothingToSkip {}
}

test "the next track takes a removed one's place on a mix's first frame" {
  var player = player_at(100, fade_and_match, [short_song(), jingle(), loud_song()])
  expect player.skip().time == 250
  expect timing(player.remove(1)) == (250, 850)
  expect player.stretches() == [stretch(0, 100, 349, 100), stretch(2, 250, 1100, 60)]
  expect player.remaining() == 5090
  expect samples(player, [249, 250, 299, 349]) == [10_000, 10_100, 15_000, 20_000]
}

test "a fade and a glide go on when the track that was to rise under them is removed" {
  var player = player_at(100, Settings { ..fade_and_match, fade: 1000 }, [short_song(), jingle()])
  player.skip()
  player.set_volume(0)
  expect timing(player.remove(1)) == (250, 260)
  expect player.stretches() == [stretch(0, 100, 600, 100)]
  expect samples(player, [219, 319, 519]) == [9000, 7440, 4380]
}

test "the first track can be removed before the first fill" {
  var player = unfilled_player(no_mixing, [short_song(), jingle()])
  expect timing(player.remove(0)) == (0, 0)
  player.fill()
  expect player.stretches() == [stretch(1, 0, 300, 0)]
}
