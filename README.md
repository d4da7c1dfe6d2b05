# rewind
This package is a deep playback buffer for the music in a fitness class. It keeps seconds of sound
rendered, so that a stalled app causes no dropout, and it still answers a skip or a volume change at
once. It does that by going back to just ahead of the speaker, and rendering the affected sound
again from its tracks.

Sound is decoded 16-bit stereo, in memory. A *frame* is one sample for each channel, and times and
lengths count frames. The speaker is simulated, so time passes only when you call `play`.

The frames just ahead of the speaker are its *safety margin*, and are never rewritten. So no command
takes effect before the *first frame that can be changed*. That's the one just beyond the margin, or
just beyond the buffered sound if there's less of that, as there is before the first fill.

## Using it
Add this folder to your project with `stet add DIR gym/rewind`. Then save this program as
src/main.stet, and run it with `stet run src/main.stet`.

```stet
import gym/rewind { Frame, Player, Settings, Track }

fn main() {
  // Ten seconds are buffered, and the 20 ms just ahead of the speaker are never rewritten.
  var player = Player(Settings { sample_rate: 48_000, depth: 480_000, margin: 960 })

  decoded = List.filled(48_000 * 60, Frame { left: 1000, right: 1000 })
  song = Track.with_tempo(48_000, decoded, 120.0)
  player.enqueue(song)
  player.enqueue(song)

  var block = [rewind.silence; 480]
  for _ in 0..10 {
    player.fill()  // The app does this whenever it has time.
    if player.play(edit block) > 0 { Log.line("dropout") }  // The speaker does this.
  }

  Console.print("quieter in {player.set_volume(60).delay}")  // 20ms
  Console.print("next track in {player.skip().delay}")  // 400ms, which is the next beat
}
```

It prints `quieter in 20ms` and `next track in 400ms`. For a longer example, run
`stet run demo/main.stet` in this folder.

| Call | What it does |
|-|-|
| `Track(rate, frames, beats)` | Makes a track with beats at the given frames. Its copies share their memory. It fails if there are no frames, or if a beat is out of order or outside the track. |
| `Track.with_tempo(rate, frames, bpm, first_beat)` | Makes one with a steady tempo. `first_beat` is 0 if it's left out. |
| `fill()` | Renders until the ring buffer is full, and lets go of the tracks that have been played or have faded. |
| `play(edit out)` | Plays the next frames, and returns how many were missing because the ring ran dry. |
| `enqueue(track)` | Adds a track to the queue. It fails if the sample rate isn't the player's. |
| `set_volume(percent)` | Moves to a volume from 0 to 100, starting at the first frame that can be changed. |
| `skip()` | Moves to the next track on the first beat that can be changed. It fails if there's no track left to skip. |
| `remove(track_number)` | Takes a track out of the queue, and the next one starts where it would have. It fails if there's no such track, if it has been skipped or removed, or if it's too late. |
| `stretches()` | Says which track and position each stretch of buffered music came from. They're in queue order, and overlap in a mix. |
| `now()`, `buffered()`, `remaining()` | Count the frames that have been played, that are in the ring, and that are left until the music runs out, fades included. |

Call `fill` before the first `play`, since music that isn't buffered in time is lost. A Player has
one owner and no lock, so make its calls one at a time.

The four commands, `enqueue`, `set_volume`, `skip` and `remove`, each return a `Report`. It gives
the `time` at which the command takes effect, the `delay` until then, and how many frames were
`redone`. A later skip or removal may bring a queued track forward, or drop it. A command that fails
changes nothing.

Tracks are numbered from 0 in the order that they were queued, as the stretches show, and a removal
changes no track's number. Its report gives the frame on which the track would have started. It's
too late once that frame is inside the margin, has been played or was lost in a dropout.

A skip waits at most two seconds beyond the margin, which is twice the sample rate in frames, and
isn't a setting. So a frame counts as a beat if it's more than two seconds before the next one, as
in a long intro, break or outro, and a skip there lands between the marked beats. A track's start
and end count as beats too, and so does every frame of a track that has none.

## Mixing
Without these two settings, a volume change is a step and a skip is a cut, and either may click.

| Setting | What it does |
|-|-|
| `fade` | Sets the frames that a whole fade takes, from 0 to 1,000,000. The default, 0, acts as 1. |
| `match_beats` | Has the track that starts a mix enter at its first marked beat, if that's at most two seconds in. It's off by default. |

```stet
import gym/rewind { Frame, Player, Settings, Track }

fn main() {
  // A fade takes two seconds.
  var player = Player(
    Settings { sample_rate: 48_000, depth: 480_000, margin: 960, fade: 96_000, match_beats: true },
  )

  decoded = List.filled(48_000 * 60, Frame { left: 1000, right: 1000 })
  player.enqueue(Track.with_tempo(48_000, decoded, 120.0))
  player.enqueue(Track.with_tempo(48_000, decoded, 120.0, first_beat: 7_000))
  player.fill()

  Console.print("the mix begins at {player.skip().time}")  // 24000, which is the next beat
  for stretch in player.stretches() { Console.print("{stretch}") }
  // Stretch { start: 0, end: 119999, track_number: 0, position: 0 }
  // Stretch { start: 24000, end: 480000, track_number: 1, position: 7000 }

  player.set_volume(50)  // Half of the range takes half of a fade, which is one second.
}
```

A skip makes a *mix* just when it lands partway through a track. That track plays on while its share
of the sound falls by 1/`fade` a frame, and the share of the rest of the queue rises from 0 as fast.
A track that's fading out can't be skipped again, and a newly queued one doesn't wait for it. Tracks
that simply follow each other join with no fade, even after a removal.

The volume *glides* by 100/`fade` points a frame, from wherever it has got to. If a glide begins by
retracing one that's under way, its report gives the first frame whose volume comes out differently.

A track is *queued into silence* if no track sounds at the first frame that can be changed, not even
one that's fading out. It starts at the latest volume, and no earlier glide carries on into it. A
volume change is made at once, with no glide, if the first frame that can be changed:
- is still time 0, as it is even after a fill if the margin is 0,
- has no track sounding, or
- is one at which a track was queued into silence.

So to start a song quietly after a silence, set the volume either before you queue it or straight
afterward.

Mixing has these limits:
- A skipped track whose frames run out during its fade stops there, as it would have with no skip.
  That may click.
- An announcement that starts a mix is faded in like any track, since the player can't tell it from
  music with no beat.
- A volume report is about its own command, so it gives the frame where its glide parts from the
  last one, even if both start on the same frame.
- A song that's queued too late for a mix's first frame isn't matched, so queue it before you skip.
- `match_beats` leaves out a lead-in however short the track is.

NOTES.md has the edge cases.

## What's proved
The three promises in SPEC.md are proved for every call, with any settings:
1. **Sound inside the safety margin is never rewritten.** Nor does any call throw away buffered
   sound.
2. **The class hears what it would have if each command's time had been known in advance.** The
   sound before a command's reported time is unchanged. From then on it's what would have been
   rendered in the first place, whether it was buffered before the command or after. `fill` and
   `play` never change what's still to be heard. `play` gives exactly that sound while the buffer
   lasts, and then silence, which it counts. This is proved one call at a time, and a whole class is
   only tested.
3. **A skip lands on the first beat that can still be changed,** and never passes over one. Its
   delay is at most the margin plus two seconds.

These are proved too:
- **The reports are true.** A command renders again exactly the buffered frames that it affects, and
  `redone` counts them. That counts the frames written to the ring, so it isn't a limit on a call's
  time. `delay` is rounded down to a microsecond. `stretches` and `remaining` match the music.
- **The sound is accurate.** A sample is within 1 of its exact value, or within 2 in a fade or a
  glide. Volume 100 is exact, 0 is silent, and a mix never clips.
- **Fades, glides and matched beats follow the rules under Mixing.** Between two frames of one
  track, its share moves by at most 1/`fade`, and no call moves the volume by more than 100/`fade`.
- **Tracks play in order.** Beyond the margin, the music has no gap until it runs out. Only a skip
  or a removal takes out a track that's still to come, and each takes exactly one. Two skips with no
  other call between them pass two tracks on the same beat. If less than the margin is buffered,
  even a `fill` between them can put the second on a later beat.
- **A removed track is never heard.** The others keep their numbers, and waiting skips, fades and
  the glide stay as they were. A skip or a removal is refused only for the reasons above.
- **A steady tempo doesn't drift.** `with_tempo` accepts any tempo whose beat is at least two frames
  long, if the first beat is inside the track. Each beat is within 0.501 frames of its exact time,
  and they go on to the end. That's proved where the track and one beat are each at most 2^32 frames
  long, which is a day at 48 kHz.
- **`fill`, `play`, `set_volume`, `skip` and `remove` never allocate, but `fill` and `remove` may
  free memory.** That happens when they let go of the last copy of a track. `play` never frees any.
  This is checked for the package's native code, and not again in an importer's program. These five
  calls and `enqueue` always come to an end.
- **Nothing panics,** in making a track or a player, or in a player's calls while what it has played
  and queued comes to less than 36,000 years and 2^56 frames. That leaves out running out of memory,
  and an argument that's outside its range, such as a volume of 110. The range is checked at run
  time, unless the caller proves it.

## What's only tested
- A whole class is only tested. tests/foresight.tests compares random classes with a plain renderer
  that knows every command in advance. The scripts in test/ check each frame of a full-size hour, of
  the longest fade, and of removals from a queue of a million tracks.
- Tests cover what `with_tempo` does outside the limits above, as with a tempo of 0, and check that
  each of its beats is on the very nearest frame.
- Tests check the reason that a refusal gives, and its message.

Speed is only measured, by bench/main.stet. With ten seconds buffered at 48 kHz, a command takes
about 0.3 ms on an x86-64 server, and filling and playing a second of sound takes about 0.05 ms.
Each second of a fade or a glide that's rendered adds 0.5 to 1 ms.

## Working on it
Check a change with `stet prove --thorough`, and then `stet test --thorough --scripts`.

| Where | What's there |
|-|-|
| rewind.stet | It has the calls that an importer makes, each with its claims. |
| timeline.stet, glide.stet | They plan the tracks and the volume for each time. |
| render.stet, ring.stet | The first writes that plan into the second, which guards the margin. |
| track.stet, sound.stet | They have a track's beats, and the arithmetic on samples. |
| claims/ | These rules belong to no one call, since they're about any player or about several calls. |
| proved.stet | Stet looks for this name. It only imports the rules about several calls, so that an importer can prove them too. |
| definitions/ | These are the terms that the player's and the timeline's claims are written in. |
| proofs/ | These lemmas help the prover, and promise nothing to a user. |
| tests/ | These tests use the player as an importer does, with a file for each subject. |
| test/ | These scripts run the player at full size. |

A module's own tests are beside it, and the helpers that tests share are in helpers.tests.
