// The volume where music starts: at time 0, and after a silence. A frame is a millisecond, except
// at full size.
import rewind { Frame, Player, Settings, Track }
import ../helpers {
  fade_and_match, fade_only, hear, level_track, long_song, play_until, player_at, samples,
  short_song, timing, unfilled_player,
}

const full_size = Settings { sample_rate: 48_000, depth: 480_000, margin: 960, fade: 96_000 }

fn full_size_song() -> Track {
  Track.with_tempo(48_000, List.filled(48_000 * 60, Frame { left: 10_000, right: -10_000 }), 120.0)
}

// Checks every sample from a time until the music runs out.
fn check_steady(take player: Player, from: Int, level: i16) {
  play_until(edit player, from)
  expect player.remaining() > 0
  while player.remaining() > 0 {
    heard = hear(edit player, min(player.remaining(), player.buffered()))
    expect heard.first_where(frame => frame != Frame { left: level, right: -level }) is none
    player.fill()
  }
}

test "a song is silent if the player was muted just before the last one ended" {
  var player = player_at(2_870_000, full_size, [full_size_song()])
  player.set_volume(0)
  play_until(edit player, 2_885_000)
  if each(false, true) { player.set_volume(0) }
  player.enqueue(full_size_song())
  check_steady(player, 2_885_000, 0)
}

test "muting again in silence redoes nothing, and the next track is silent" {
  var player = player_at(570, fade_only, [short_song()])
  expect timing(player.set_volume(0)) == (590, 10)
  expect samples(player, [590, 599]) == [9900, 9000]

  play_until(edit player, 610)
  expect timing(player.set_volume(0)) == (630, 0)
  expect timing(player.enqueue(long_song())) == (630, 980)
  check_steady(player, 630, 0)
}

test "no glide carries on into a track that's queued into silence" {
  var player = player_at(570, fade_only, [short_song()])
  player.set_volume(40)
  play_until(edit player, 610)
  expect timing(player.enqueue(long_song())) == (630, 980)
  check_steady(player, 630, 4000)
}

test "it's silence if the music ends on the first frame that can be changed" {
  var player = player_at(570, fade_only, [short_song()])
  player.set_volume(0)
  play_until(edit player, 580)
  expect timing(player.enqueue(long_song())) == (600, 980)
  expect samples(player, [590, 599]) == [9900, 9000]
  check_steady(player, 600, 0)
}

test "a volume is there at once if the music ends on the first frame that can be changed" {
  var player = player_at(100, fade_and_match, [level_track(10_000, [], length: 120)])
  expect timing(player.set_volume(40)) == (120, 0)
  expect player.enqueue(long_song()).time == 120
  expect samples(player, [119, 120]) == [10_000, 4000]
}

test "a glide carries on into a track that's queued a frame before the silence" {
  var player = player_at(570, fade_only, [short_song()])
  player.set_volume(0)
  play_until(edit player, 579)
  expect timing(player.enqueue(long_song())) == (600, 979)
  expect samples(player, [599, 600]) == [9000, 8900]
}

test "in silence, a song is muted whether that's before or after it's queued" {
  var player = player_at(48_000, full_size, [])
  is_muted_first = each(true, false)
  if is_muted_first { player.set_volume(0) }
  player.enqueue(full_size_song())
  if not is_muted_first { player.set_volume(0) }
  check_steady(player, 48_000, 0)
}

test "a volume that's set in silence is there at once, and so is another on that frame" {
  var player = player_at(100, fade_and_match, [])
  expect timing(player.set_volume(40)) == (120, 0)
  player.enqueue(long_song())
  expect samples(player, [119, 120]) == [0, 4000]

  expect timing(player.set_volume(70)) == (120, 980)
  expect samples(player, [120, 149, 150]) == [7000, 7000, 7000]
}

test "a volume that's set just after a track is queued into silence is there at once" {
  var player = player_at(100, fade_only, [])
  expect timing(player.enqueue(long_song())) == (120, 980)
  expect timing(player.set_volume(40)) == (120, 980)
  check_steady(player, 120, 4000)
}

test "the last of several volumes is the one that the track starts at" {
  var player = player_at(100, fade_only, [])
  player.set_volume(0)
  player.enqueue(long_song())
  player.set_volume(70)
  check_steady(player, 120, 7000)

  expect timing(player.set_volume(70)) == (120, 0)
  expect timing(player.set_volume(20)) == (120, 980)
  check_steady(player, 120, 2000)
}

test "it's at once too for a track that a skip or a removal brings to that frame" {
  var player = player_at(100, fade_only, [])
  player.enqueue(short_song())
  player.enqueue(long_song())
  if each(true, false) { player.skip() } else { player.remove(0) }
  expect timing(player.set_volume(40)) == (120, 980)
  check_steady(player, 120, 4000)
}

test "the volume glides once the track's first frame is inside the margin" {
  var player = player_at(100, fade_only, [])
  player.enqueue(long_song())
  play_until(edit player, 101)
  expect timing(player.set_volume(40)) == (121, 980)
  expect samples(player, [120, 121, 180]) == [10_000, 9900, 4000]
}

test "the volume glides from the first frame of a track that wasn't queued into silence" {
  var player = player_at(580, fade_only, [short_song(), long_song()])
  expect timing(player.set_volume(0)) == (600, 980)
  expect samples(player, [599, 600, 649]) == [10_000, 9900, 5000]
}

test "it isn't silence while a track is fading out" {
  var player = player_at(100, fade_only, [long_song()])
  expect player.skip().time == 500
  play_until(edit player, 510)
  expect player.enqueue(short_song()).time == 530
  expect timing(player.set_volume(0)) == (530, 600)
  expect samples(player, [530, 579]) == [9900, 5000]
}

test "a track that's queued in a dropout starts at a volume that's set before the next fill" {
  var player = Player(fade_only), out = List.filled(100, rewind.silence)
  expect player.play(edit out) == 100
  expect timing(player.enqueue(long_song())) == (100, 0)
  expect timing(player.set_volume(40)) == (100, 0)
  check_steady(player, 100, 4000)
}

test "the speaker may move, so long as the track's first frame can still be changed" {
  var player = player_at(0, fade_only, [])
  _ = hear(edit player, 990)
  expect timing(player.enqueue(long_song())) == (1000, 0)
  _ = hear(edit player, 5)
  expect timing(player.set_volume(40)) == (1000, 0)
  check_steady(player, 1000, 4000)
}

test "a volume that's set before the first fill is there at once" {
  var player = unfilled_player(fade_and_match, [long_song()])
  expect timing(player.set_volume(40)) == (0, 0)
  expect samples(player, [0]) == [4000]
}

test "with no margin, the volume is there at once until something is played, even after a fill" {
  var player = player_at(0, Settings { ..fade_only, margin: 0 }, [long_song()])
  expect timing(player.set_volume(0)) == (0, 1000)
  check_steady(player, 0, 0)

  play_until(edit player, 1)
  expect timing(player.set_volume(100)) == (1, 1000)
  expect samples(player, [1, 100]) == [100, 10_000]
}
