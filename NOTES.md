# Notes

## Open questions about the spec
None.

## Rules that must always hold
1. Sound inside the speaker's safety margin is never rewritten.
2. The class hears exactly what it would have if each command's effective time had been known in
   advance.
3. A skip lands on the first beat that can still be changed, and never passes over one.
4. A command redoes only the sound that it affects.
5. The delay that a command reports is the delay that the class hears, except that a later skip may
   bring a queued track forward or drop it.
6. A stall that is no longer than the buffered sound is never heard, and no command makes the buffer
   shallower.
7. No skip's delay is more than the safety margin plus two seconds.

## Other rules
- A track's start and end count as beats, so one that can still be kept from starting is dropped
  whole. A track with no beats, such as an announcement, is cut at once.
- A frame that lies more than two seconds before its track's next beat counts as a beat too. So a
  skip waits for a beat that's at most two seconds after the first frame that can be changed, and
  otherwise lands on that frame. Two seconds is twice the player's sample rate, and isn't a setting.
- A skip ends the track that's due at the first frame that can be changed, even if the audible one
  ends inside the margin. If that track has been skipped already, it ends the next that hasn't, so
  two presses skip two tracks.
- When a stall outlasts the buffer, or comes before the first fill, the speaker plays silence and
  the music keeps its place in time, since a class runs by the clock. What fell in the gap is lost,
  even a whole announcement.
- Nothing is faded or beat-matched. A volume change is a step, a skip is a cut, and the next track
  starts at its first frame, even if its first beat comes later.
- A margin as large as the depth is accepted, since each report tells the true delay. Nothing can
  then be redone, so each command waits for all the buffered sound.
- A player has one owner and no lock, since the speaker is simulated.
- The safety margin protects only sound that has been rendered. If less than that is buffered, a
  command takes effect at the end of the buffer, so one that's given before the first fill has no
  delay.
- A frame is affected if a command changes its source position, or changes the volume while a track
  is playing there. So a skip still redoes frames when the volume is 0.
- A track that's queued after the music has run out starts at the first frame that can be changed.
