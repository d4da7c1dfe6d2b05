// A few moments of a class: a volume change, a skip, and two stalls of the app.
import math { tau }
import rewind { Frame, Player, Report, Settings, Track }

const rate = 48_000
const block_size = rate / 100  // The speaker takes 10 ms at a time.

// A minute of a plain tone. A real app would decode a file here.
fn tone(hertz: F64, beats_per_minute: F64) -> Track {
  frames = List.filled_by(60 * rate, i => {
    wave = (tau * hertz * F64(i) / F64(rate)).sin()
    level = i16((8000.0 * wave).to_int() else panic("a sine is finite"))
    Frame { left: level, right: level }
  })

  Track.with_tempo(rate, frames, beats_per_minute)
}

fn duration_of(frames: Int) -> Duration { 1s * frames / rate }

// Lets the speaker play, and returns how much sound was missing. A stalled app doesn't fill.
fn run_speaker(edit player: Player, length: Duration, is_stalled: Bool = false) -> Duration {
  var block = [rewind.silence; block_size], missing = 0
  for _ in 0..length / duration_of(block_size) {
    if not is_stalled { player.fill() }
    missing += player.play(edit block)
  }

  duration_of(missing)
}

fn print_report(command: Str, report: Report) {
  Console.print("{command}: heard after {report.delay}, redid {report.redone} frames")
}

fn main() {
  var player = Player(Settings { sample_rate: rate, depth: 10 * rate, margin: 2 * block_size })
  player.enqueue(tone(220.0, 120.0))
  player.enqueue(tone(330.0, 140.0))
  _ = run_speaker(edit player, 3.2s)

  print_report("volume 60", player.set_volume(60))
  print_report("skip", player.skip())
  for stretch in player.stretches() {
    times = "{duration_of(stretch.start)} to {duration_of(stretch.end)}"
    source = "track {stretch.track_number} from frame {stretch.position}"
    Console.print("  buffered: {times} is {source}")
  }

  for stall in [8s, 12s] {
    player.fill()
    Console.print("stall of {stall}: {run_speaker(edit player, stall, is_stalled: true)} missing")
  }
}
