# Notes

## Open questions about the spec
None.

## Rules that must always hold
1. With any settings, sound inside the speaker's safety margin is never rewritten.
2. With any settings, the class hears exactly what it would have if each command's effective time
   had been known in advance.
3. A skip lands on the first beat that can still be changed, and never passes over one.
4. A command redoes only the sound that it affects.
5. The delay that a command reports is the delay that the class hears, except that a later skip or
   removal may bring a place in the queue forward or drop its track, and a later volume change may
   overtake a glide.
6. A stall that is no longer than the buffered sound is never heard, and no command makes the buffer
   shallower.
7. No skip's delay is more than the safety margin plus two seconds.
8. Between two frames of one track, its share never moves by more than 1/F, nor the volume by more
   than 100/F, however commands overlap. F is the fade, or 1 if that's 0.
9. The tracks' shares never add up to more than 1, so a mix never clips.
10. No frame of a removed track is ever heard.
11. The other tracks play in their order, and a removal leaves no gap between them.
12. Every track keeps its number, and no number is used twice.
13. A track that's queued into silence starts at the latest volume that was set while its first
    frame could still be changed.

## Other rules
Skips:
- A skipped track that can still be kept from starting is dropped whole, and is never heard.
- A skip ends the track that's due at the first frame that can be changed, even if the audible one
  ends inside the margin. If that track has been skipped already, it ends the next that hasn't, so
  two presses skip two tracks. It never spends a press on a removed track.

Mixes:
- In a mix, the skipped track fades from whatever share it had, and its beats no longer count.
- The rise belongs to the queue and not to one track. So a track that starts during it, even after a
  gap, starts at the share that the rise has got to.
- With Match beats, the track on a mix's first frame enters at its beat even if it was queued after
  the skip, or brought there by a second press or a removal. A fade of 0 still makes a mix for this
  purpose.

The volume:
- A glide starts from the volume of the frame before it, and its first frame takes the first step.
  Its report gives the frame where it parts from the last glide even if the music ends before then.
- Setting the latest volume again changes nothing, and reports the first frame that can be changed.
- Silence begins on the very frame where the music ends, so the volume may step where a track that's
  queued there joins the last one. A change on the frame where a track was queued into silence is
  made at once even if that track has since been skipped or removed. A change that's made at once
  reports its frame.

The buffer:
- A class runs by the clock. When a stall outlasts the buffer, the speaker plays silence, and the
  music, its fades and its glides keep their place in time. What fell in the gap is lost, even a
  whole announcement. Fades run on through a silence too.
- A margin as large as the depth is accepted, since each report tells the true delay. Nothing can
  then be redone, so each command waits for all the buffered sound.
- A frame is affected if a command changes its source position or a track's share there, or changes
  the volume while a track sounds there. So a skip still redoes frames when the volume is 0.
- A track that's queued after the queue has run out starts at the first frame that can be changed.
