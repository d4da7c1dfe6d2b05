// Skips in an intro, a break or an outro that has no beat, with songs of a minute at 48 kHz.
import rewind { Frame, Player, Report, Settings, Track }
import ../helpers { beats_from, hear, play_until }

const rate = 48_000
const beat = 24_000
const song_length = 2_880_000

// Each frame shows which song it came from, and where.
fn frame_of(song: Int, position: Int) -> Frame {
  Frame { left: i16(song + 1), right: i16.wrap(position) }
}

const plain = beats_from(0, beat, song_length)
const intro = beats_from(720_000, beat, song_length)
const outro = beats_from(0, beat, 1_440_000 + 1)

// A full player that has reached a time. Each song is given by its beats.
fn playing(songs: [List<Int>], time: Int) -> Player {
  var player = Player(Settings { sample_rate: rate, depth: 480_000, margin: 960 })
  for song, beats in songs {
    player.enqueue(Track(rate, List.filled_by(song_length, i => frame_of(song, i)), beats))
  }

  play_until(edit player, time)
  player
}

test "a skip in a long intro is heard right after the margin" {
  var player = playing([intro, plain], 48_000)
  expect player.skip() == Report { time: 48_960, delay_frames: 960, delay: 20ms, redone: 479_040 }
  expect hear(edit player, 961)[959..] == [frame_of(0, 48_959), frame_of(1, 0)]
}

test "a beat that's exactly two seconds beyond the margin is waited for" {
  var player = playing([intro, plain], 623_040)
  expect player.skip()
    == Report { time: 720_000, delay_frames: 96_960, delay: 2020ms, redone: 383_040 }
}

test "a beat that's one frame further away isn't waited for" {
  var player = playing([intro, plain], 623_039)
  expect player.skip() == Report { time: 623_999, delay_frames: 960, delay: 20ms, redone: 479_040 }
}

test "a skip doesn't wait through an outro, once the last beat is inside the margin" {
  var player = playing([outro, plain], 1_440_000)
  expect player.skip()
    == Report { time: 1_440_960, delay_frames: 960, delay: 20ms, redone: 479_040 }
}

test "a skip waits for the end of an outro that's nearly over" {
  var player = playing([outro, plain], 2_800_000)
  expect player.skip()
    == Report { time: 2_880_000, delay_frames: 80_000, delay: 1_666_666us, redone: 0 }
}

test "a skip in a break of the last song leaves just the margin, and then silence" {
  var player = playing([[0, 24_000, 504_000]], 48_000)
  expect player.skip() == Report { time: 48_960, delay_frames: 960, delay: 20ms, redone: 479_040 }
  expect player.remaining() == 960

  heard = hear(edit player, 480_000)
  expect heard[959] == frame_of(0, 48_959) and heard[960..].all(frame => frame == rewind.silence)
}

test "two quick skips in an intro pass two songs on the same frame" {
  var player = playing([intro, plain, plain], 48_000)
  expect player.skip().time == 48_960 and player.skip().time == 48_960
  expect hear(edit player, 961)[959..] == [frame_of(0, 48_959), frame_of(2, 0)]
}

test "two seconds are counted at the player's own sample rate" {
  (now, time) = each((110_918, 200_000), (110_917, 111_799))
  var player = Player(Settings { sample_rate: 44_100, depth: 441_000, margin: 882 })
  player.enqueue(Track(44_100, List.filled(441_000, rewind.silence), [200_000]))
  play_until(edit player, now)
  expect player.skip().time == time
}

test "a skip in a song with a steady beat still waits for it" {
  var player = playing([plain, plain], 4_800)
  expect player.skip()
    == Report { time: 24_000, delay_frames: 19_200, delay: 400ms, redone: 460_800 }
}
