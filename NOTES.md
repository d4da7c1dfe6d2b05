# Notes

## Open questions about the spec
- **What happens when a stall outlasts the buffer?** The speaker plays silence and the music keeps
  its place in time, so the class is still on the beat afterward and every reported delay stays
  true. The music that fell in the gap is lost, even a whole announcement, and so is whatever the
  speaker passes before the first fill. The alternative is to resume where it stopped.
- **Where does a skip land if the track has no beat left?** A track's start and end count as beats.
  So after the last beat the track plays out, and one that can still be kept from starting is
  dropped whole. A track with no beats at all, such as an announcement, is cut as soon as possible.
- **Should a skip wait through a long stretch with no beat?** It does, however long that is. In a
  30-second intro or outro, the skip takes up to 30 seconds. An instructor who presses again still
  waits, and loses the next track too. The alternative is to cut off the beat after a set wait.
- **Which track does a skip end?** The one that is due at the first frame that can still be changed.
  If that one has been skipped already, it's the next that hasn't, so two presses skip two tracks.
  If the audible track ends inside the safety margin, the skip applies to the one after it, so
  the class hears that one only until its next beat. The alternative is to count such a press as
  already done.
- **Should changes be smoothed or beat-matched?** They aren't. A volume change is a step, a skip is
  a cut, and the next track starts at its first frame, even if its first beat comes later.
- **Should a margin that's as large as the depth be refused?** It's accepted. Nothing can then be
  redone, so each command waits for all the buffered sound, and reports that delay.
- **Will a real speaker call `play` from another thread?** The spec's speaker is simulated, so a
  Player has no lock. If an app adds one, a stall while the app holds it stops the speaker too,
  however much is buffered. The alternative is a ring that the speaker reads without a lock.

## Rules that must always hold
1. Sound inside the speaker's safety margin is never rewritten.
2. The class hears exactly what it would have if each command's effective time had been known in
   advance.
3. A skip lands on the first beat that can still be changed.
4. A command redoes only the sound that it affects.
5. The delay that a command reports is the delay that the class hears, except that a later skip may
   bring a queued track forward or drop it.
6. A stall that is no longer than the buffered sound is never heard, and no command makes the buffer
   shallower.

## Other rules
- The safety margin protects only sound that has been rendered. If less than that is buffered, a
  command takes effect at the end of the buffer, so one that's given before the first fill has no
  delay.
- A frame is affected if a command changes its source position, or changes the volume while a track
  is playing there. So a skip still redoes frames when the volume is 0.
- A track that's queued after the music has run out starts at the first frame that can be changed.
