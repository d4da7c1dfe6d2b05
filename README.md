# rewind
A deep playback buffer for fitness classes. It keeps seconds of music rendered, so that a stalled
app causes no dropout, and still answers a skip or a volume change at once. It does that by going
back to just ahead of the speaker, and rendering the affected frames again from their tracks.

## Using it
Add this folder to your project with `stet add DIR gym/rewind`.

```stet
import gym/rewind { Frame, Player, Settings, Track }

fn main() {
  // Ten seconds are buffered, and the 20 ms just ahead of the speaker are never rewritten.
  var player = Player(Settings { sample_rate: 48_000, depth: 480_000, margin: 960 })

  decoded = List.filled(48_000 * 60, Frame { left: 1000, right: 1000 })
  song = Track.with_tempo(48_000, decoded, 120.0)
  player.enqueue(song)
  player.enqueue(song)

  var block = [rewind.silence; 480]
  for _ in 0..10 {
    player.fill()  // The app does this whenever it has time.
    if player.play(edit block) > 0 { Log.line("dropout") }  // The speaker does this.
  }

  Console.print("quieter in {player.set_volume(60).delay}")  // 20ms
  Console.print("next track in {player.skip().delay}")  // 400ms, which is the next beat
}
```

Sound is decoded 16-bit stereo, in memory. Times and lengths count frames. The speaker is simulated:
time passes only when you call `play`.

| Call | What it does |
|-|-|
| `Track(rate, frames, beats)` | Makes a track with beats at the given frames. Its copies share their memory. |
| `Track.with_tempo(rate, frames, bpm, first_beat)` | Makes one with a steady tempo. `first_beat` is 0 if it's left out. |
| `fill()` | Renders until the ring is full, and lets go of the tracks that have been played. |
| `play(edit out)` | Plays the next frames, and returns how many were missing because the ring ran dry. |
| `enqueue(track)` | Adds a track to the queue. It fails if the sample rate isn't the player's. |
| `set_volume(percent)` | Changes the volume, from 0 to 100, just after the margin. |
| `skip()` | Moves to the next track on the first beat that can be changed. It fails if there's no track left to skip. |
| `stretches()` | Says which track and position each stretch of buffered music came from. |
| `now()`, `buffered()`, `remaining()` | Count the frames that have been played, that are in the ring, and that are left until the queue runs out. |

`enqueue`, `set_volume` and `skip` return a `Report`: the `time` at which the command takes effect,
the `delay` until then, and how many frames were `redone`. A later skip may bring a queued track
forward. A Player has one owner and no lock, so make its calls one at a time.

NOTES.md has the edge cases. demo/main.stet is a longer example, and bench/main.stet times an hour's
class. With ten seconds buffered at 48 kHz, a command takes about 0.3 ms on an x86-64 server, and
filling and playing a second of sound takes about 0.05 ms.

## What's proved
- No call rewrites a frame inside the safety margin, or throws away buffered sound.
- The sound before a command's reported time is unchanged. From that time on, it's the queued
  tracks' own frames at the current volume, whether it was buffered before the command or after.
  The delay in frames is the distance from the speaker to that time.
- `fill` and `play` never change what's still to be heard. `play` gives exactly that sound while the
  buffer lasts, and then silence, which it counts.
- A volume change takes effect at the first frame that can be changed.
- A skip lands on the first beat that can be changed, takes out the rest of one track, and closes
  the gap. It's refused only if every track has been skipped or ends too soon. A track's start and
  end count as beats, and so does every frame of a track that has none.
- A command changes no buffered frame but those that it reports as redone.
- A scaled sample is within one step of the exact product. Volume 100 is exact, and 0 is silent.
- `fill`, `play`, `set_volume` and `skip` never allocate. The only panics are for counts that take
  thousands of years to reach, and for a caller's argument that's outside its range.

## What's only tested
That a command redoes no more than it affects, which track a skip picks where two meet, the list of
stretches, the delay as a Duration, the beats of a steady tempo, which tracks are refused, and the
release of played tracks. tests/foresight.tests compares random classes with a plain renderer that
knows every command in advance, and test/hour.stet checks each frame of a full-size hour.
