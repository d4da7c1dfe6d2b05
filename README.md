# rewind
A deep playback buffer for fitness classes. It keeps seconds of music rendered, so that a stalled
app causes no dropout, and still answers a skip or a volume change at once. It does that by going
back to just ahead of the speaker, and rendering the affected frames again from their tracks.

## Using it
Add this folder to your project with `stet add DIR gym/rewind`.

```stet
import gym/rewind { Frame, Player, Settings, Track }

fn main() {
  // Ten seconds are buffered, and the 20 ms just ahead of the speaker are never rewritten.
  var player = Player(Settings { sample_rate: 48_000, depth: 480_000, margin: 960 })

  decoded = List.filled(48_000 * 60, Frame { left: 1000, right: 1000 })
  song = Track.with_tempo(48_000, decoded, 120.0)
  player.enqueue(song)
  player.enqueue(song)

  var block = [rewind.silence; 480]
  for _ in 0..10 {
    player.fill()  // The app does this whenever it has time.
    if player.play(edit block) > 0 { Log.line("dropout") }  // The speaker does this.
  }

  Console.print("quieter in {player.set_volume(60).delay}")  // 20ms
  Console.print("next track in {player.skip().delay}")  // 400ms, which is the next beat
}
```

Sound is decoded 16-bit stereo, in memory. Times and lengths count frames. The speaker is simulated:
time passes only when you call `play`.

| Call | What it does |
|-|-|
| `Track(rate, frames, beats)` | Makes a track with beats at the given frames. Its copies share their memory. |
| `Track.with_tempo(rate, frames, bpm, first_beat)` | Makes one with a steady tempo. `first_beat` is 0 if it's left out. |
| `fill()` | Renders until the ring is full, and lets go of the tracks that have been played or have faded. |
| `play(edit out)` | Plays the next frames, and returns how many were missing because the ring ran dry. |
| `enqueue(track)` | Adds a track to the queue. It fails if the sample rate isn't the player's. |
| `set_volume(percent)` | Moves to a volume from 0 to 100, starting just after the margin. |
| `skip()` | Moves to the next track on the first beat that can be changed, within two seconds of the margin. It fails if there's no track left to skip. |
| `remove(track_number)` | Takes a track out of the queue, and the next one starts where it would have. It fails if there's no such track, if it has been skipped or removed, or if it's too late. |
| `stretches()` | Says which track and position each stretch of buffered music came from. They're in queue order, and overlap in a mix. |
| `now()`, `buffered()`, `remaining()` | Count the frames that have been played, that are in the ring, and that are left until the music runs out, fades included. |

`enqueue`, `set_volume`, `skip` and `remove` return a `Report`: the `time` at which the command
takes effect, the `delay` until then, and how many frames were `redone`. A later skip or removal may
bring a queued track forward, or drop it. A Player has one owner and no lock, so make its calls one
at a time. Call `fill` before the first `play`, since music that isn't buffered in time is lost.

Tracks are numbered from 0 in the order that they were queued, as the stretches show, and a removal
changes no track's number. Its report gives the frame on which the track would have started. It's
too late once that frame is inside the margin, has been played or was lost in a dropout.

A skip waits at most two seconds beyond the margin, which is twice the sample rate in frames, and
isn't a setting. If the next beat is further away, as in a long intro, break or outro, the skip
lands on the first frame that can be changed. So it can fall between beats that are marked more than
two seconds apart.

## Mixing
Without these two settings, a volume change is a step and a skip is a cut, and either may click.

| Setting | What it does |
|-|-|
| `fade` | The frames that a whole fade takes, from 0 to 1,000,000. The default, 0, acts as 1. |
| `match_beats` | Has the track that starts a mix enter at its first marked beat, if that's at most two seconds in. It's off by default. |

```stet
import gym/rewind { Frame, Player, Settings, Track }

fn main() {
  // A fade takes two seconds.
  var player = Player(
    Settings { sample_rate: 48_000, depth: 480_000, margin: 960, fade: 96_000, match_beats: true },
  )

  decoded = List.filled(48_000 * 60, Frame { left: 1000, right: 1000 })
  player.enqueue(Track.with_tempo(48_000, decoded, 120.0))
  player.enqueue(Track.with_tempo(48_000, decoded, 120.0, first_beat: 7_000))
  player.fill()

  Console.print("the mix begins at {player.skip().time}")  // 24000, which is the next beat
  for stretch in player.stretches() { Console.print("{stretch}") }
  // Stretch { start: 0, end: 119999, track_number: 0, position: 0 }
  // Stretch { start: 24000, end: 480000, track_number: 1, position: 7000 }

  player.set_volume(50)  // Half of the range takes half of a fade, which is one second.
}
```

A skip that lands partway through a track makes a mix. That track plays on while its share of the
sound falls by 1/`fade` a frame, and the share of the rest of the queue rises from 0 as fast. A
track that's fading out can't be skipped again, and a newly queued one doesn't wait for it. Tracks
that simply follow each other join with no fade.

The volume glides by 100/`fade` points a frame, from wherever it has got to. If a glide begins by
retracing one that's under way, its report gives the first frame whose volume comes out differently.

The *first frame that can be changed* is the one just beyond the safety margin, or just beyond the
buffered sound if there's less of that. A track is *queued into silence* if no track sounds at that
frame, not even one that's fading out. It starts at the latest volume, and no earlier glide carries
on into it. A volume change is made at once, with no glide, if the first frame that can be changed:
- is still time 0, as it is even after a fill if the margin is 0,
- has no track sounding, or
- is one at which a track was queued into silence.

So to start a song quietly after a silence, set the volume either before you queue it or straight
afterward.

Mixing has these limits:
- A skipped track whose frames run out during its fade stops there, as it would have with no skip.
- An announcement that starts a mix is faded in like any track, since the player can't tell it from
  music with no beat.
- A volume report is about its own command, so it gives the frame where its glide parts from the
  last one, even if both start on the same frame.
- A song that's queued too late for a mix's first frame isn't matched, so queue it before you skip.
- `match_beats` leaves out a lead-in however short the track is.

NOTES.md has the edge cases. demo/main.stet is a longer example, and bench/main.stet times an hour's
class. With ten seconds buffered at 48 kHz, a command takes about 0.3 ms on an x86-64 server, and
filling and playing a second of sound takes about 0.05 ms. Each second of a fade or a glide that's
rendered adds 0.5 to 1 ms.

## What's proved
A track's *turn* runs from its start until it ends or a skip lands on it, and leaves out its fade
afterward. A *step* is 1 in a 16-bit sample.

The sound:
- No call rewrites a frame inside the safety margin, throws away buffered sound or changes the
  settings.
- The sound before a command's reported time is unchanged. From that time on, it's the mix
  of the queued tracks at the gliding volume, whether it was buffered before the command or after.
- `fill` and `play` never change what's still to be heard. `play` gives exactly that sound while the
  buffer lasts, and then silence, which it counts.
- Outside fades and glides, the sound is a track's own frames at the volume, and each sample is
  within one step of the exact product. Volume 100 is exact, and 0 is silent.

Fades and glides (mostly in claims/fades_and_glides.stet):
- Each sample is within two steps of the sum of each track's sample times its share, times the
  volume. The shares never add up to more than 1, so a mix never clips.
- While a track sounds, its share moves by at most 1/`fade` a frame. A skipped track fades all the
  way out, unless its frames run out first. Then it stops dead, which may click.
- From the first frame that can be changed, the volume moves 100/`fade` points a frame until it's at
  the latest value. A change starts from the volume that was reached, and its report gives the first
  frame that differs.
- A change is made at once if the first frame that can be changed is time 0, if no track sounds
  there, or if one was queued into silence there. Setting the latest value again changes nothing,
  even during a glide.
- A track that's queued into silence is at the latest volume for as long as its first frame can be
  changed, whatever calls follow (claims/several_calls.stet). Queuing any other track leaves the glide as it was.
- No call makes the volume move by more than 100/`fade` points between two frames of one track.
- A skip makes a mix just when it lands partway through a track. That track then loses 1/`fade` a
  frame, the rest of the queue gains as much from 0, and earlier fades go on as they were. After any
  other skip, none of that track is heard from the reported time on.
- With a fade of 0 or 1, only one track sounds at a time, in full, and a volume change takes effect
  whole at the first frame that can be changed.

Skips and beats:
- `enqueue` puts a track's own frames and beats in the queue, and they stay together through every
  later call. A track's start and end count as beats. So does every frame of a track that has none,
  and any frame that's more than two seconds before its track's next beat.
- A skip lands on the first beat that can be changed, and never passes over one. It takes out the
  rest of one track's turn, and the next one starts there.
- A track enters at its first frame, unless beats are matched, it starts on a mix's first frame, and
  its first marked beat is at most two seconds in. Then it enters at that beat.
- A queued track starts at the first frame that can be changed and isn't another track's turn.
- No skip's delay is more than the safety margin plus two seconds.
- A skip ends the track whose turn it is at the first frame that can be changed. If that one has
  been skipped already, it ends the next that hasn't been skipped or removed. It's refused only if
  there's no such track.
- Two skips with no other call between them pass two tracks on the same beat (claims/several_calls.stet). If less
  than the margin is buffered, even a `fill` between them can put the second on a later beat.
- `Track` accepts just the tracks that have frames, and whose beats are in order and inside them.
- `with_tempo` accepts any tempo whose beat is at least two frames long, if the first beat is inside
  the track. Each beat is within 0.501 frames of its exact time, and they go on to the end. Both are
  proved where the track and one beat are each at most 2^32 frames long, which is a day at 48 kHz.

Removals:
- A removal is accepted just when the track is still in the queue, hasn't been skipped, and has no
  frame before the first that can be changed. A refusal changes nothing.
- No frame of the track is left in the ring or the plan. No later call brings it back, or gives its
  number to another track.
- The report's time is where the track would have started. The next one starts there, and enters as
  any track does. The rest follow in order with no gap, and keep their numbers.
- It makes no mix, and leaves the earlier tracks, waiting skips, fades and the glide as they were.
- No other call takes a track that's still to come out of the queue, unless it skips it.

What it reports:
- A command renders again exactly the buffered frames that it affects, and `redone` counts them. A
  frame is affected if its place in the queue or a track's share changes, or if the volume does
  while a track sounds there. `fill` renders only the frames that it adds. The count is of the
  frames passed to the ring's two writing methods, so it isn't a limit on a call's time.
- `delay_frames` is the distance from the speaker to the reported time, and `delay` is the same at
  the player's sample rate, rounded down to a microsecond.
- `stretches` lists all the buffered music and nothing else, in queue order, with one stretch for
  each track. Each frame in the ring, even in the margin, is the mix of those that it names, at some
  volume.
- `remaining` ends on the last frame of music, and is 0 if there's none left. From the margin until
  then, the music has no gap.

Running it:
- `fill`, `play`, `set_volume`, `skip` and `remove` never allocate. That's checked for this
  package's native code, and not again in an importer's program. They and `enqueue` always come to
  an end.
- After a `fill`, the player holds no track that has been played or has faded.
- Making a track or a player never panics. Nor does any of a player's calls, while what it has
  played and queued comes to less than 36,000 years and 2^56 frames (claims/several_calls.stet). That leaves out
  running out of memory, and an argument that's outside its range, such as a volume of 110. The
  range is checked at run time, unless the caller proves it.

## What's only tested
- A whole class. The proofs take one call at a time, apart from the two quick skips and the calls
  after a track is queued into silence. tests/foresight.tests compares random classes with a plain
  renderer that knows every command in advance, with and without fades, matched beats and removals.
  It also checks that the volume never jumps while a track sounds, over a whole class.
  test/hour.stet checks each frame and each skip's beat in a full-size hour, at three tempos and
  with two long intros. test/long_mixes.stet checks each frame of the longest fade, with many tracks
  fading at once, and with a million queued. test/long_queue.stet checks each frame after removals
  from a queue of a million.
- What `with_tempo` does with a tempo outside those limits, such as 0, and that each of its beats is
  on the very nearest frame. The tests include songs of seven minutes.
- The reason that a refusal gives, and its message.

Speed is only measured, by bench/main.stet.
