// Helpers for classes whose tracks have samples that are all alike. A frame is a millisecond.
import rewind { Fade, Frame, Player, Report, Settings, Stretch, Track }

const rate = 1000

pub fn level_track(level: i16, beats: [Int], length: Size = 5000) -> Track {
  Track(rate, List.filled(length, Frame { left: level, right: -level }), beats)
}

pub fn beats_from(first: Int, period: Int, length: Int = 5000) -> List<Int> {
  List.filled_by((length - first).ceil_div(period), count => first + count * period)
}

// A player that has its tracks, and hasn't been filled.
pub fn queued(tracks: [Track], fade: Fade = 100, match_beats: Bool = true) -> Player {
  var player = Player(Settings { sample_rate: rate, depth: 1000, margin: 20, fade, match_beats })
  for next in tracks { player.enqueue(next) }
  player
}

// A full player whose speaker is at 100.
pub fn playing(tracks: [Track], fade: Fade = 100, match_beats: Bool = true) -> Player {
  var player = queued(tracks, fade, match_beats)
  play_until(edit player, 100)
  player
}

// Plays up to a time, and leaves the ring full.
pub fn play_until(edit player: Player, time: Int) {
  player.fill()
  while player.now() < time {
    _ = hear(edit player, min(time - player.now(), player.buffered()))
    player.fill()
  }
}

pub fn hear(edit player: Player, count: Size) -> List<Frame> {
  var out = List.filled(count, Frame { left: 7, right: 7 })
  expect player.play(edit out) == 0
  out
}

// The samples that the class would hear at some times, in order, if there were no more commands.
pub fn samples(take player: Player, times: [Int]) -> List<Int> {
  var levels = List<Int>()
  for time in times {
    play_until(edit player, time)
    frame = hear(edit player, 1)[0]
    expect frame.right == -frame.left
    levels.push(Int(frame.left))
  }

  levels
}

// The message from a removal that has to be refused.
pub fn refusal(edit player: Player, track_number: Int) -> Text {
  _ = player.remove(track_number) catch e { return e.text() }
  panic("track {track_number} was removed")
}

pub fn timing(report: Report) -> (Int, Int) { (report.time, report.redone) }

pub fn stretch(track_number: Int, start: Int, end: Int, position: Int) -> Stretch {
  Stretch { start, end, track_number, position }
}
