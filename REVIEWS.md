# Reviews
The owner has since settled all eight questions in these two reviews, and README.md has the rules.

## 2027-01-07, of e4db54d
No bug was found in the player. Two things that README.md called proved were wrong as worded.

### What was tried
All of it was from a separate program that added the package by `stet add`.
- Both of the README's examples, which print what they say.
- 3,000 random classes of 80 calls in an optimized build, against a newly written mixer that only
  runs forward. They had dropouts, margins from 0 to more than the depth, fades longer than the
  tracks, matched beats and full-scale samples. Every report, refusal and stretch agreed, and so did
  2.3 million played frames, to within two steps, and exactly for a lone track at full volume.
- Tempos of 0, -1, NaN, infinity, 1e-300 and about one beat a frame, and first beats outside the
  track. The largest sample rate, margin and fade together, with a depth of 1.
- Runs of 100, 1,000 and 5,000 skips or removals with nothing played between them. With a fade of
  two seconds, the skips took 0.13, 1.9 and 20 s in all, and with the longest fade 0.6, 8 and 81 s.
  So a call slows as dropped tracks pile up, but only at counts that no instructor could press.

The cases below are at 48 kHz, with a depth of 480,000 and a margin of 960. A song is a minute long,
at 120 beats a minute, with every sample 10,000. All but the first case have a fade of 96,000 and
matched beats.

### Where README.md was wrong
In both, the player does what NOTES.md says, so it's the README that has been corrected.
1. "Two presses with nothing played between them pass two tracks on the same beat." Queue three
   songs, and call `skip`, `fill` and `skip`. They report times 0 and 24,000, and the second song
   gets half a second. It also happens just after a dropout. The fill puts the first skip's beat
   inside the margin, and the proof covers only two presses with no call between them.
2. "At time 0 or in silence [a volume change is] made at once." Queue a song, fill, and set the
   volume to 0 while `now()` is 0. The samples at 960 and 48,960 are 10,000 and 5,000. The rule is
   about the first frame that can be changed, and not about where the speaker is.

### For the owner to decide
Each follows NOTES.md, but could hurt a class.
1. **A muted player can start a song loudly.** With one song, set the volume to 0 at 2,870,000, just
   before its end. At 2,885,000, in silence, set it to 0 again and queue a song. Its first sample is
   8,438, since the first glide runs on and the same value changes nothing. Should a change in
   silence finish a glide even then?
2. **In silence, the order of two calls matters.** With an empty queue and the speaker at 48,000,
   queue a song and then set the volume to 0. The song starts at 10,000, and takes two seconds to go
   quiet. Should a change be made at once when the music only begins on that frame?
3. **A skip near a song's end still clicks.** A skip at 2,850,000 lands on the last beat, and the
   song runs out a quarter of the way through its fade. Its sound drops from 7,500 to 0 in one
   frame. The ticket on mixes asked for this. Should such a fade be steeper instead?
4. **An announcement after a skip is faded in.** One that lasts a second starts at 0, and ends at
   half of its level. Should a track with no beats enter in full?
5. **A removal is refused in the last 20 ms before a song,** which is the open question in NOTES.md.
   Removing the second song works at 2,879,040, and is refused a frame later as "track 1 isn't
   waiting in the queue". A skip then lets half a second of it play before it starts to fade. The
   refusal looks right, since otherwise the margin would be rewritten or a removed track heard.

Earlier tickets settled the other gaps that NOTES.md names: music lost in a dropout, a skip when the
audible track ends inside the margin, and the lack of a lock.

## 2027-01-07, a second review, of 199ba14
No bug was found in the player. One sentence of README.md is wrong when the margin is 0.

### What was tried
These are the places where the first review didn't look, all from programs that import the package.
- Every sequence of up to five calls, from a choice of 11, in a release build. That's 8.5 million
  calls, under 24 small settings, from an empty player and a playing one. Tracks had 1 to 9 frames,
  so that beats, ends, mixes and the margin often tie, and their two channels differed. After each
  call, the report, the stretches, the counts and the whole buffer agreed with a new model of
  NOTES.md. That check caught both of the slips that were planted in a copy of the package.
- A day of 23 hours on one player, with 600 separately decoded songs, skips and removals. It had no
  dropout, and took 4 s. Memory peaked at 134 MiB, and the three songs queued at a time need 132.
- The README's gap about allocation. In an importer's test, `fill`, `play`, `set_volume`, `skip` and
  `remove` allocated nothing, even while a copy of the player was kept.
- A speaker, a filler and two instructors, as four tasks that share a player through a port. Each
  skip was heard on the frame that it reported.
- Forging a track, or changing the fields of a track or a player. None of it compiles.
- Playing no frames, and the least and greatest Int as a track number and as a first beat.
- The demo, the benchmark, `stet release` of the package and `stet prove deps` in an importer.
- Playing a long queue to its end. With 10,000, 100,000 and 360,000 tracks of 10 ms, that took 0.04,
  4.4 and 69 s. The time grows as the square of the count, but no class has so many tracks.

The cases below have the first review's settings and songs, with the fade and matched beats.

### Where README.md is wrong
"Mixing" says that the volume "changes at once only before anything has been filled or played, or
when there's no music left beyond the margin". With a margin of 0, queue a song, fill, and set the
volume to 0. The very first sample is 0, with no glide. That's right by the ticket on mixes, since
the first frame that can be changed is still time 0. The sentence hasn't been corrected, as this
review commits only this file.

### For the owner to decide
Each follows NOTES.md. The first review's five questions are still open too.
1. **A volume report can give a long delay for a change that's heard at once.** At 48,000, set the
   volume to 20 and then to 0, as a dragged slider would. The second report says 1.62 s, though the
   sound starts to fall after 20 ms. Should it say 20 ms when both glides start on the same frame?
2. **A song that's queued a moment late for a mix loses its matched beat.** With one song, skip at
   48,000, and the mix begins at 72,000. Queue a song whose first beat is at 7,000. With the speaker
   at 71,040 it enters at that beat. A frame later it enters at 0, so the two songs are 146 ms out
   of step for the whole fade. Should it be matched while another song is still fading?
3. **Matching beats can leave out nearly all of a short track.** Queue a song, and then a count-in
   of 96,000 frames whose only beat is at 95,000. After a skip at 48,000, only its last 1,000 frames
   play, at the quiet start of the rise. Should a track that short enter at its first frame?
