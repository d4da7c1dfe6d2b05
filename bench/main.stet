// Times an hour's class at 48 kHz with ten seconds buffered, and a command every second. It
// runs once with no optional settings, and once with matched beats and a fade of two seconds.
// Then it times removals from a short queue and a very long one.
import rewind { Frame, Player, Settings, Track }

const rate = 48_000
const block_size = rate / 100

fn song(number: Int) -> Track {
  frames = List.filled_by(240 * rate, i => Frame { left: i16.wrap(i), right: i16.wrap(number) })
  Track.with_tempo(rate, frames, 128.0)
}

fn time_into<E>(edit times: List<Duration>, work: fn() fails E) fails E {
  start = Clock.monotonic()
  work()
  times.push(Clock.monotonic() - start)
}

fn print_times(name: Str, take times: List<Duration>) {
  times.sort()
  Console.print("{name}: median {times[times.size / 2]}, worst {times[times.size - 1]}")
}

fn main() {
  plain = Settings { sample_rate: rate, depth: 10 * rate, margin: 2 * block_size }
  time_class(plain)
  time_class(Settings { ..plain, fade: 2 * rate, match_beats: true })
  time_removals(plain, 21)
  time_removals(plain, 1_000_000)
}

// Each removal is of the track that's about to start, so it moves the whole queue and redoes the
// whole buffer.
fn time_removals(settings: Settings, queue_size: Int) {
  var player = Player(settings), times = List<Duration>()
  player.fill()
  queued = song(0)
  for _ in 0..queue_size { player.enqueue(queued) }
  for number in 0..20 {
    time_into(edit times, () => { player.remove(number) })
  }

  print_times("remove, from {queue_size} tracks", times)
}

fn time_class(settings: Settings) {
  Console.print("With a fade of {settings.fade} frames:")
  var player = Player(settings)
  for number in 0..21 { player.enqueue(song(number)) }

  var block = [rewind.silence; block_size], missing = 0
  var seconds = List<Duration>(), volumes = List<Duration>(), skips = List<Duration>()
  for second in 1..=3600 {
    time_into(edit seconds, () => {
      for _ in 0..rate / block_size {
        player.fill()
        missing += player.play(edit block)
      }
    })

    time_into(edit volumes, () => { player.set_volume(50 + second % 50) })
    if second % 180 == 0 {
      time_into(edit skips, () => { player.skip() })
    }
  }

  print_times("fill and play one second", seconds)
  print_times("set_volume", volumes)
  print_times("skip", skips)
  Console.print("{missing} frames missing, and the last was {block[block_size - 1]}")
}
