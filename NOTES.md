# Notes

## Open questions about the spec
None.

## Rules that must always hold
1. With any settings, sound inside the speaker's safety margin is never rewritten.
2. With any settings, the class hears exactly what it would have if each command's effective time
   had been known in advance.
3. A skip lands on the first beat that can still be changed, and never passes over one.
4. A command redoes only the sound that it affects.
5. The delay that a command reports is the delay that the class hears, except that a later skip or
   removal may bring a place in the queue forward or drop its track, and a later volume change may
   overtake a glide.
6. A stall that is no longer than the buffered sound is never heard, and no command makes the buffer
   shallower.
7. No skip's delay is more than the safety margin plus two seconds.
8. While a track sounds, its share never moves by more than 1/F between two frames, nor the volume
   by more than 100/F, however commands overlap. F is the fade, or 1 if that's 0.
9. The tracks' shares never add up to more than 1, so a mix never clips.
10. No frame of a removed track is ever heard.
11. The other tracks play in their order, and a removal leaves no gap between them.
12. Every track keeps its number, and no number is used twice.
13. A track that's queued into silence starts at the latest volume that was set while its first
    frame could still be changed.

## Other rules
- A track's start and end count as beats, so one that can still be kept from starting is dropped
  whole. A track with no beats, such as an announcement, is cut at once.
- A frame that lies more than two seconds before its track's next beat counts as a beat too. So a
  skip waits for a beat that's at most two seconds after the first frame that can be changed, and
  otherwise lands on that frame. Two seconds is twice the player's sample rate, and isn't a setting.
- A skip ends the track that's due at the first frame that can be changed, even if the audible one
  ends inside the margin. If that track has been skipped already, it ends the next that hasn't, so
  two presses skip two tracks. It never spends a press on a removed track.
- A track can be removed if it hasn't been skipped or removed, and starts at or after the first
  frame that can be changed. So it's too late for one that began in a dropout. A refusal changes
  nothing.
- A removal reports the frame on which the track would have started, and the next one starts there.
  It makes no mix, and leaves waiting skips, fades and glides as they are.
- When a stall outlasts the buffer, or comes before the first fill, the speaker plays silence and
  the music keeps its place in time, since a class runs by the clock. What fell in the gap is lost,
  even a whole announcement.
- A track is queued into silence if no track sounds at the first frame that can be changed. That
  includes music that ends exactly there, but a track that's fading out still sounds. No earlier
  glide carries on into such a track.
- A glide starts from the volume of the frame before it, and its first frame takes the first step.
- A volume change is made at once if the first frame that can be changed is time 0, if no track
  sounds there, or if a track was queued into silence there, even one that has since been skipped or
  removed. It reports that frame.
- If a track is queued into silence exactly where the music ends, the volume may step where the two
  join. So rule 8 is about two frames of one track.
- Setting the latest volume again changes nothing, and reports the first frame that can be changed.
- If a glide begins by retracing the one before it, its report gives the first frame whose volume
  differs. That holds even if both start on the same frame, or the music ends before they part.
- Only a skip that lands after the first frame that its track plays, and before its end, makes a
  mix. A track that's dropped whole is never heard, and other tracks join with no fade.
- In a mix, the skipped track fades from whatever share it had, until that's 0 or its frames run
  out. It can't be skipped again, its beats don't count, and a newly queued track doesn't wait for
  it.
- The rise belongs to the queue and not to one track. So a track that starts during it, even after a
  gap, starts at the share that the rise has got to.
- Fades run by the clock, through silence and through a dropout. A glide runs through a dropout too.
- With Match beats, only a track that starts on a mix's very first frame enters at its first marked
  beat, if that's at most two seconds in. It may be queued after the skip, or brought there by a
  second press or a removal. A fade of 0 still makes a mix for this purpose.
- A margin as large as the depth is accepted, since each report tells the true delay. Nothing can
  then be redone, so each command waits for all the buffered sound.
- A player has one owner and no lock, since the speaker is simulated.
- The safety margin protects only sound that has been rendered. If less than that is buffered, a
  command takes effect at the end of the buffer, so one that's given before the first fill has no
  delay.
- A frame is affected if a command changes its source position or a track's share there, or changes
  the volume while a track sounds there. So a skip still redoes frames when the volume is 0.
- A track that's queued after the queue has run out starts at the first frame that can be changed.
