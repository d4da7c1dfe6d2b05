// Which part of which track belongs at each time. It records where the buffered sound came from
// and plans what follows, so rendering can start again from any frame.
import ./sound { Frame }
import ./track { Track }

// A track plays from its first frame at `start`, until just before `end`. A skip may bring the end
// forward, as far as the start.
type Slot { number: Int, track: Track, start: Int, end: Int, is_skipped: Bool = false }

// The slots are in order of time.
pub type Timeline { slots: List<Slot>, next_number: Int }

// The output from `start` until just before `end` comes from one track, beginning at its frame
// `position`. Tracks are numbered from 0, in the order that they were queued.
pub data Stretch { start: Int, end: Int, track_number: Int, position: Int }

pub fn Timeline.new() -> Timeline { Timeline { slots: [], next_number: 0 } }

// The time from which there is only silence.
pub fn Timeline.end(self) -> Int { @slots.last()?.end else 0 }

// Adds a track after the others, but not before `earliest`, and returns when it starts.
pub fn Timeline.append(edit self, take track: Track, earliest: Int) -> Int {
  start = max(@end(), earliest)
  end = start + track.frames.size
  @slots.push(Slot { number: @next_number, track, start, end })
  @next_number += 1
  start
}

// Ends the current track on its first beat from `earliest` on, brings the others forward, and
// returns that beat's time. If a skip is already waiting for that beat, this one drops the track
// that would have started there.
pub fn Timeline.skip(edit self, earliest: Int) -> Int? {
  index = try @slots.find_where(slot => slot.end > earliest and not slot.is_skipped)
  edit skipped = @slots[index]
  beat = skipped.start + skipped.track.next_beat(earliest - skipped.start)
  removed = skipped.end - beat
  skipped.end = beat
  skipped.is_skipped = true

  for edit later in @slots[index + 1..] {
    later.start -= removed
    later.end -= removed
  }

  beat
}

// Returns the frames from a time to the end of the track that's playing then, if there is one.
pub fn Timeline.frames_from(self, time: Int) -> [Frame]? {
  slot = try @slots.get(@count_ended(time))
  if time < slot.start { return none }
  slot.track.frames[time - slot.start..slot.end - slot.start]
}

// Lists the music between two times. Whatever it leaves out is silence.
pub fn Timeline.stretches(self, from: Int, to: Int) -> List<Stretch> {
  @slots.filter_map(slot => {
    start = max(slot.start, from)
    end = min(slot.end, to)
    if start >= end { return none }
    Stretch { start, end, track_number: slot.number, position: start - slot.start }
  })
}

// Lets go of the tracks that have ended by a time.
pub fn Timeline.forget_before(edit self, time: Int) { @slots.remove_range(0, @count_ended(time)) }

fn Timeline.count_ended(self, time: Int) -> Int { @slots.partition_point(slot => slot.end <= time) }
