// Glides, fades and matched beats, in tracks whose samples are all alike. A frame is a millisecond.
import rewind { Fade, Frame, Player, Report, Settings, Track }

const rate = 1000

fn level_track(level: i16, beats: [Int], length: Size = 5000) -> Track {
  Track(rate, List.filled(length, Frame { left: level, right: -level }), beats)
}

fn beats_from(first: Int, period: Int, length: Int = 5000) -> List<Int> {
  List.filled_by((length - first).ceil_div(period), count => first + count * period)
}

fn track_a() -> Track { level_track(10_000, beats_from(0, 500)) }

// A player that has its tracks, and hasn't been filled.
fn queued(tracks: [Track], fade: Fade = 100) -> Player {
  var player = Player(Settings { sample_rate: rate, depth: 1000, margin: 20, fade })
  for next in tracks { player.enqueue(next) }
  player
}

// A full player whose speaker is at 100.
fn playing(tracks: [Track], fade: Fade = 100) -> Player {
  var player = queued(tracks, fade)
  play_until(edit player, 100)
  player
}

// Plays up to a time, and leaves the ring full.
fn play_until(edit player: Player, time: Int) {
  player.fill()
  while player.now() < time {
    _ = hear(edit player, min(time - player.now(), player.buffered()))
    player.fill()
  }
}

fn hear(edit player: Player, count: Size) -> List<Frame> {
  var out = List.filled(count, Frame { left: 7, right: 7 })
  expect player.play(edit out) == 0
  out
}

// The samples that the class would hear at some times, in order, if there were no more commands.
fn samples(take player: Player, times: [Int]) -> List<Int> {
  var levels = List<Int>()
  for time in times {
    play_until(edit player, time)
    frame = hear(edit player, 1)[0]
    expect frame.right == -frame.left
    levels.push(Int(frame.left))
  }

  levels
}

fn timing(report: Report) -> (Int, Int) { (report.time, report.redone) }

test "the volume glides a step each frame, and stays where it arrives" {
  var player = playing([track_a()])
  expect timing(player.set_volume(40)) == (120, 980)
  expect samples(player, [119, 120, 149, 179, 180, 1099, 1100, 4999])
    == [10_000, 9900, 7000, 4000, 4000, 4000, 4000, 4000]
}

test "a volume that's set before the first fill is there at once" {
  var player = queued([track_a()])
  expect timing(player.set_volume(40)) == (0, 0)
  expect samples(player, [0]) == [4000]
}

test "a glide that retraces one that's under way reports where they part" {
  var player = playing([track_a()])
  player.set_volume(40)
  play_until(edit player, 110)
  expect player.set_volume(70) == Report { time: 150, delay_frames: 40, delay: 40ms, redone: 960 }
  expect samples(player, [148, 149, 150, 151, 2000]) == [7100, 7000, 7000, 7000, 7000]
}

test "a glide turns back from wherever it has got to" {
  var player = playing([track_a()])
  player.set_volume(40)
  play_until(edit player, 110)
  expect timing(player.set_volume(100)) == (130, 980)
  expect samples(player, [129, 130, 139, 140]) == [9000, 9100, 10_000, 10_000]
}

test "setting the latest volume again doesn't disturb its glide" {
  var player = playing([track_a()])
  player.set_volume(40)
  play_until(edit player, 110)
  expect timing(player.set_volume(40)) == (130, 0)
  expect samples(player, [130, 149, 179]) == [8900, 7000, 4000]
}

test "a volume that's set in silence is there at once, and a glide on that frame starts from it" {
  var player = playing([])
  expect timing(player.set_volume(40)) == (120, 0)
  player.enqueue(track_a())
  expect samples(player, [119, 120]) == [0, 4000]

  expect timing(player.set_volume(70)) == (120, 980)
  expect samples(player, [120, 149, 150]) == [4100, 7000, 7000]
}

test "a glide runs on through a dropout" {
  var player = playing([track_a()], fade: 10_000), out = List.filled(2019, rewind.silence)
  player.set_volume(0)
  expect player.play(edit out) == 1019
  expect samples(player, [2119]) == [8000]
}
