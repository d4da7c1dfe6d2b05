// Skips in an intro, a break or an outro that has no beat, with songs of a minute at 48 kHz.
import rewind { Frame, Report, Settings, Track }
import ../helpers { beats_from, hear, player_at }

const rate = 48_000
const beat = 24_000
const song_length = 2_880_000

// Each frame shows which song it came from, and where.
fn frame_of(song: Int, position: Int) -> Frame {
  Frame { left: i16(song + 1), right: i16.wrap(position) }
}

const plain = beats_from(0, beat, song_length)
const intro = beats_from(720_000, beat, song_length)
const outro = beats_from(0, beat, 1_440_000 + 1)

const full_size = Settings { sample_rate: rate, depth: 480_000, margin: 960 }

// Each song is given by its beats.
fn songs(beats: [List<Int>]) -> List<Track> {
  List.filled_by(beats.size, song => {
    Track(rate, List.filled_by(song_length, i => frame_of(song, i)), beats[song])
  })
}

test "a skip in a long intro is heard right after the margin" {
  var player = player_at(48_000, full_size, songs([intro, plain]))
  expect player.skip() == Report { time: 48_960, delay_frames: 960, delay: 20ms, redone: 479_040 }
  expect hear(edit player, 961)[959..] == [frame_of(0, 48_959), frame_of(1, 0)]
}

test "a beat that's exactly two seconds beyond the margin is waited for" {
  var player = player_at(623_040, full_size, songs([intro, plain]))
  expect player.skip()
    == Report { time: 720_000, delay_frames: 96_960, delay: 2020ms, redone: 383_040 }
}

test "a beat that's one frame further away isn't waited for" {
  var player = player_at(623_039, full_size, songs([intro, plain]))
  expect player.skip() == Report { time: 623_999, delay_frames: 960, delay: 20ms, redone: 479_040 }
}

test "a skip doesn't wait through an outro, once the last beat is inside the margin" {
  var player = player_at(1_440_000, full_size, songs([outro, plain]))
  expect player.skip()
    == Report { time: 1_440_960, delay_frames: 960, delay: 20ms, redone: 479_040 }
}

test "a skip waits for the end of an outro that's nearly over" {
  var player = player_at(2_800_000, full_size, songs([outro, plain]))
  expect player.skip()
    == Report { time: 2_880_000, delay_frames: 80_000, delay: 1_666_666us, redone: 0 }
}

test "a skip in a break of the last song leaves just the margin, and then silence" {
  var player = player_at(48_000, full_size, songs([[0, 24_000, 504_000]]))
  expect player.skip() == Report { time: 48_960, delay_frames: 960, delay: 20ms, redone: 479_040 }
  expect player.remaining() == 960

  heard = hear(edit player, 480_000)
  expect heard[959] == frame_of(0, 48_959) and heard[960..].all(frame => frame == rewind.silence)
}

test "two quick skips in an intro pass two songs on the same frame" {
  var player = player_at(48_000, full_size, songs([intro, plain, plain]))
  expect player.skip().time == 48_960 and player.skip().time == 48_960
  expect hear(edit player, 961)[959..] == [frame_of(0, 48_959), frame_of(2, 0)]
}

test "two seconds are counted at the player's own sample rate" {
  (now, time) = each((110_918, 200_000), (110_917, 111_799))
  settings = Settings { sample_rate: 44_100, depth: 441_000, margin: 882 }
  song = Track(44_100, List.filled(441_000, rewind.silence), [200_000])
  var player = player_at(now, settings, [song])
  expect player.skip().time == time
}

test "a skip in a song with a steady beat still waits for it" {
  var player = player_at(4_800, full_size, songs([plain, plain]))
  expect player.skip()
    == Report { time: 24_000, delay_frames: 19_200, delay: 400ms, redone: 460_800 }
}
