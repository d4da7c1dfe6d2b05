// Removals from a queue of a million tracks at 48 kHz: at its front, inside the buffer, beyond it
// and at its end. Every frame is checked against the tracks that are left.
import rewind { Frame, Player, Settings, Track }

const rate = 48_000
const depth = 10 * rate
const count = 1_000_000
const length = 3

// Neighbors differ, so that a track that's out of place would show.
const kinds = 1009

fn frame_of(number: Int, position: Int) -> Frame {
  Frame { left: i16(number % kinds + 1), right: i16(position) }
}

fn main() {
  var player = Player(Settings { sample_rate: rate, depth, margin: 0 })
  tracks = List.filled_by(kinds, kind => {
    Track(rate, List.filled_by(length, position => frame_of(kind, position)), [])
  })

  for number in 0..count { player.enqueue(tracks[number % kinds]) }
  player.fill()

  // They go from the last to the first, so each would have started where it was queued.
  removed = Set.of([0, 1, 2, count - 1] + List.filled_by(99, i => (i + 1) * 10_000))
  for number in reverse removed.keys().sorted() {
    report = player.remove(number)
    if report.time != number * length or report.redone != max(depth - report.time, 0) {
      panic("a wrong report for track {number}")
    }
  }

  var out = [rewind.silence; length]
  for number in 0..count {
    if removed.has(number) { continue }
    if player.buffered() < rate { player.fill() }
    if player.play(edit out) != 0 { panic("a dropout in track {number}") }
    for position, frame in out {
      if frame != frame_of(number, position) { panic("wrong sound in track {number}") }
    }
  }

  if player.remaining() != 0 { panic("there's music after the last track") }
}
