// What the tests share: sound that's easy to read, and ways to play it.
import ./rewind { Frame, Player, Report, Settings, Stretch, Track }

// At this rate a frame lasts a millisecond.
pub const test_rate = 1000

// The usual settings. Each name says which of `fade` and `match_beats` are on.
pub const no_mixing = Settings { sample_rate: test_rate, depth: 1000, margin: 20 }
pub const fade_only = Settings { ..no_mixing, fade: 100 }
pub const fade_and_match = Settings { ..fade_only, match_beats: true }

// The channels differ, so that a test notices if they're swapped.
pub fn frames_of(levels: [Int]) -> List<Frame> {
  levels.map(level => Frame { left: i16(level), right: i16(-level) })
}

// A speaker's buffer that isn't silent, so that a test notices a frame that's left unwritten.
pub fn stale_frames(count: Size) -> List<Frame> { List.filled(count, Frame { left: 7, right: 7 }) }

// A track whose frames count up from a level, so that each shows where it came from.
pub fn ramp(first_level: Int, length: Size, beats: [Int] = []) -> Track {
  Track.new(test_rate, frames_of(List.filled_by(length, i => first_level + i)), beats)
}

// A track whose frames are all alike, so that a sample shows just its share and the volume.
pub fn level_track(level: i16, beats: [Int], length: Size = 5000) -> Track {
  Track(test_rate, List.filled(length, Frame { left: level, right: -level }), beats)
}

// Steady beats, up to just before `end`.
pub fn beats_from(first: Int, period: Int, end: Int = 5000) -> List<Int> {
  List.filled_by((end - first).ceil_div(period), count => first + count * period)
}

// The usual tracks. A skip can cut an announcement anywhere, since it has no beats.
pub fn long_song() -> Track { level_track(10_000, beats_from(0, 500)) }
pub fn short_song() -> Track { level_track(10_000, [0, 250, 500], length: 600) }
pub fn loud_song() -> Track { level_track(20_000, beats_from(60, 500)) }
pub fn loud_fast_song() -> Track { level_track(20_000, beats_from(140, 400)) }
pub fn inverted_song() -> Track { level_track(-10_000, beats_from(140, 400)) }
pub fn jingle() -> Track { level_track(-10_000, [40], length: 300) }
pub fn announcement() -> Track { level_track(5000, []) }
pub fn short_announcement() -> Track { level_track(5000, [], length: 300) }

// A player that has its tracks, and hasn't been filled.
pub fn unfilled_player(settings: Settings, tracks: [Track]) -> Player {
  var player = Player(settings)
  for track in tracks { player.enqueue(track) }
  player
}

// A full player that has played up to a time, with no dropout.
pub fn player_at(time: Int, settings: Settings, tracks: [Track]) -> Player {
  var player = unfilled_player(settings, tracks)
  play_until(edit player, time)
  player
}

// Plays up to a time, and leaves the ring full.
pub fn play_until(edit player: Player, time: Int) {
  player.fill()
  while player.now() < time {
    _ = hear(edit player, min(time - player.now(), player.buffered()))
    player.fill()
  }
}

// Plays frames that have to be in the buffer already.
pub fn hear(edit player: Player, count: Size) -> List<Frame> {
  var out = stale_frames(count)
  expect player.play(edit out) == 0
  out
}

// The samples that the class would hear at some times, in order, if there were no more commands.
pub fn samples(take player: Player, times: [Int]) -> List<Int> {
  var levels = List<Int>()
  for time in times {
    play_until(edit player, time)
    frame = hear(edit player, 1)[0]
    expect frame.right == -frame.left
    levels.push(Int(frame.left))
  }

  levels
}

// The message from a removal that has to be refused.
pub fn refusal(edit player: Player, track_number: Int) -> Text {
  _ = player.remove(track_number) catch e { return e.text() }
  panic("track {track_number} was removed")
}

pub fn timing(report: Report) -> (Int, Int) { (report.time, report.redone) }

pub fn stretch(track_number: Int, start: Int, end: Int, position: Int) -> Stretch {
  Stretch { start, end, track_number, position }
}
