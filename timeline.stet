// Which part of which track belongs at each time. It records where the buffered sound came from
// and plans what follows, so rendering can start again from any frame.
import ./sound { Blend, Frame, Steps, silence, time_after }
import ./track { Track }

// A track has its turn from `start` until just before `end`. A skip may bring the end forward, as
// far as the start, and the track then fades out from there.
type Slot {
  number: Int,
  track: Track,
  start: Size,
  end: Size,
  entry: Size,      // The position that it plays at `start`.
  rise_start: Int,  // The last mix that began by `start`. The track's share rises from there.
  is_skipped: Bool = false,
}

fn Slot.position_at(self, time: Int) -> Int { @entry + (time - @start) }

// The time at which the track's frames run out.
fn Slot.limit(self) -> Int { @start + (@track.frames.size - @entry) }

// A share is a count of steps, so a track that's heard alone and in full has `steps` of them.
fn Slot.share_at(self, time: Int, steps: Steps) -> Int {
  if not @start <= time < @stop(steps) { return 0 }
  if time < @end { return min(time - @rise_start + 1, steps) }
  min(@end - @rise_start, steps) - (time - @end + 1)
}

// The time from which the track is silent, because it has faded or its frames have run out.
fn Slot.stop(self, steps: Steps) -> Int {
  if @end == @start { return @end }
  min(@end + min(@end - @rise_start, steps) - 1, @limit())
}

pub type Timeline {
  slots: List<Slot>,
  pub readonly next_number: Int,
  pub readonly steps: Steps,
  pub readonly match_beats: Bool,
  pub readonly last_mix: Int,  // When the latest mix begins. At first it's a whole fade before 0.
}
  claim every slot in @slots { 0 <= slot.start <= slot.end <= slot.limit() }
  claim every slot in @slots { slot.is_skipped or slot.end == slot.limit() }
  claim every j in 0..@slots.size {
    every i in 0..j { @slots[i].end <= @slots[j].start }
  }
  claim every j in 0..@slots.size {
    every i in 0..j { @slots[i].number < @slots[j].number }
  }
  claim every slot in @slots { slot.number < @next_number }

// The output from `start` until just before `end` comes from one track, beginning at its frame
// `position`. Tracks are numbered from 0, in the order that they were queued.
pub data Stretch { start: Int, end: Int, track_number: Int, position: Int }

// The most frames that are mixed at once, since they have to fit on the stack.
pub const block_size = 256

// A skip took `removed` frames out of the music at a time.
pub data Cut { time: Int, removed: Int }

pub fn Timeline.new(steps: Steps, match_beats: Bool) -> Timeline {
  Timeline { slots: [], next_number: 0, steps, match_beats, last_mix: -steps }
}

// Where the last track's turn ends, even if a skip has left it no frames.
pub fn Timeline.end(self) -> Int {
  claim every slot in @slots { slot.end <= result }
  claim result == 0 or any slot in @slots { slot.end == result }

  @slots.last()?.end else 0
}

// The time from which there is only silence. It's after `end` if a track is still fading out then,
// and before it if a track was queued into silence, and then skipped before it started.
pub fn Timeline.music_end(self) -> Int {
  claim result == 0 or @has_sound_at(result - 1)
  claim every time: Int { time < result or not @has_sound_at(time) }

  var end = @slots.last_where(slot => slot.start < slot.end)?.end else 0
  for slot in @slots[..@count_ended(@last_mix)] {
    if slot.start < slot.end { end = max(end, slot.stop(@steps)) }
  }

  end
}

// Adds a track after the others, but not before `earliest`, and returns when it starts.
pub fn Timeline.append(edit self, take track: Track, earliest: Size) -> Size {
  claim result == max((old self).end(), earliest) and @end() == result + (old track).frames.size
  claim @next_number == old @next_number + 1
  claim every time in 0..result { identical(@origin_at(time), (old self).origin_at(time)) }
  claim every time in result..@end() {
    identical(
      @origin_at(time),
      some(Origin { number: old @next_number, track: old track, position: time - result }),
    )
  }

  claim if (old self).is_ready(earliest) { @is_ready(earliest) }
  claim @track_to_skip(earliest) == (old self).track_to_skip(earliest)

  start = max(@end(), earliest)
  entry = if @match_beats and start == @last_mix { track.lead_in() } else { 0 }
  end = time_after(start, track.frames.size - entry)
  @slots.push(Slot { number: @next_number, track, start, end, entry, rise_start: @last_mix })
  @next_number += 1
  start
}

// Ends the current track on its first beat from `earliest` on, and brings the others forward. If a
// skip is already waiting for that beat, this one drops the track that would have started there.
// A beat that's partway through the track makes a mix.
pub fn Timeline.skip(edit self, earliest: Size) -> Cut? {
  spec before = old self

  claim (result is not none) == before.has_track_to_skip(earliest)
  claim if result is none { identical(self, before) }
  claim @next_number == before.next_number
  claim if result is some(cut) {
    cut.time >= earliest
      and before.is_rest_of_track(cut.time, cut.time + cut.removed)
      and @end() == before.end() - cut.removed
  }

  claim if result is some(cut) and before.is_ready(earliest) {
    before.is_first_beat(cut.time, earliest)
  }

  claim if result is some(cut) {
    every t: Int {
      identical(@origin_at(t), before.origin_at(if t < cut.time { t } else { t + cut.removed }))
    }
  }

  claim if result is some(cut) and before.is_ready(earliest) {
    @has_passed(before.track_to_skip(earliest), cut.time, before)
      and @track_to_skip(earliest) == before.track_to_skip(earliest) + 1
  }

  claim if before.is_ready(earliest) { @is_ready(earliest) }

  index = try @slots.find_where(slot => slot.end > earliest and not slot.is_skipped)
  edit skipped = @slots[index]
  from = max(earliest, skipped.start)
  beat = from + (skipped.track.next_beat(skipped.position_at(from)) - skipped.position_at(from))
  var removed = skipped.end - beat
  if skipped.start < beat < skipped.end { @last_mix = beat }
  skipped.end = beat
  skipped.is_skipped = true

  // Leaving out the next track's lead-in is like skipping a little more.
  if @match_beats and beat == @last_mix and edit @slots.get(index + 1) is some(next) {
    next.entry = next.track.lead_in()
    next.start += next.entry
    removed += next.entry
  }

  for edit later in @slots[index + 1..] {
    later.start -= removed
    later.end -= removed
    later.rise_start = @last_mix
  }

  // The next track began where the skipped one used to end, so now it begins on the beat.
  prove if before.is_ready(earliest) and index + 1 < @slots.size {
    @slots[index + 1].start == beat and @slots[index + 1].covers(beat)
  } by {
    prove before.has_music_at(beat + removed)
  }

  // The music has only moved, so no gap has opened.
  prove every t: Int {
    identical(@origin_at(t), before.origin_at(if t < beat { t } else { t + removed }))
  }

  prove if before.is_ready(earliest) {
    every t in earliest..@end() { @has_music_at(t) }
  } by {
    prove every t in earliest..@end() { @has_music_at(t) } by {
      prove before.has_music_at(if t < beat { t } else { t + removed })
      prove @origin_at(t) is not none
    }
  }

  Cut { time: beat, removed }
}

// Returns the frames from a time to the end of a track's turn, if it's heard alone and in full.
pub fn Timeline.frames_from(self, time: Int) -> [Frame]? {
  claim if result is some(frames) {
    frames.size > 0 and every t in time..time + frames.size { frames[t - time] == @frame_at(t) }
  }

  slot = try @slots.get(@count_ended(time))
  if slot.share_at(time, @steps) < @steps { return none }
  slot.track.frames[slot.position_at(time)..slot.position_at(slot.end)]
}

// Gives the music from a time on, with each track at its share, and at full volume.
pub fn Timeline.mix(self, start: Size, edit out: [Frame]) {
  require out.size <= block_size
  claim every i in 0..out.size { out[i] == @frame_at(start + i) }

  // Only a track whose turn ended by the last mix may be fading out. The queue may be long, so
  // the others are left out unless their turn is in this block.
  fading = @count_ended(@last_mix)
  first = max(fading, @count_ended(start))
  last = max(first, @slots.partition_point(slot => slot.start < start + out.size))

  var blends = [Blend { left: 0, right: 0 }; block_size]
  @add_tracks(0, fading, start, edit blends[..out.size])
  @add_tracks(first, last, start, edit blends[..out.size])
  for i in 0..out.size { out[i] = blends[i].frame(@steps) }
}

fn Timeline.add_tracks(self, first: Int, last: Int, start: Size, edit blends: [Blend]) {
  for slot in @slots[first..last] {
    for time in max(slot.start, start)..min(slot.stop(@steps), start + blends.size) {
      frame = slot.track.frames[slot.position_at(time)]
      share = slot.share_at(time, @steps)
      blends[time - start].left += frame.left * share
      blends[time - start].right += frame.right * share
    }
  }
}

// Lists the music between two times. Whatever it leaves out is silence.
pub fn Timeline.stretches(self, from: Int, to: Int) -> List<Stretch> {
  claim @is_listed_by(result, from, to)

  @slots.filter_map(slot => {
    start = max(slot.start, from)
    end = min(slot.stop(@steps), to)
    if start >= end { return none }
    Stretch { start, end, track_number: slot.number, position: slot.position_at(start) }
  })
}

// Lets go of the tracks that have stopped sounding by a time.
pub fn Timeline.forget_before(edit self, time: Int) {
  claim every t: Int {
    t < time or identical(@origin_at(t), (old self).origin_at(t))
  }

  claim @holds_nothing_ended_by(time)
  claim max(@end(), time) == max((old self).end(), time) and @next_number == old @next_number
  claim every t: Int {
    if t >= time and (old self).is_ready(t) { @is_ready(t) }
  }

  claim every t: Int { t < time or @track_to_skip(t) == (old self).track_to_skip(t) }

  // A track may finish fading before one that was skipped earlier, so this may take several runs.
  var end = @count_ended(time)
  while end > 0 {
    sounding = @slots[..end].find_last_where(slot => slot.stop(@steps) > time) else -1
    @slots.remove_range(sounding + 1, end)
    end = sounding
  }
}

// How many tracks' turns have ended by a time.
fn Timeline.count_ended(self, time: Int) -> Int { @slots.partition_point(slot => slot.end <= time) }

spec fn Slot.covers(self, time: Int) -> Bool { @start <= time < @end }

pub spec fn Timeline.has_music_at(self, time: Int) -> Bool {
  any slot in @slots { slot.covers(time) }
}

pub spec fn Timeline.has_sound_at(self, time: Int) -> Bool {
  any slot in @slots { slot.share_at(time, @steps) > 0 }
}

pub spec fn Timeline.holds_nothing_ended_by(self, time: Int) -> Bool {
  every slot in @slots { slot.stop(@steps) > time }
}

pub spec fn Timeline.is_all_at(self, sample_rate: Int) -> Bool {
  every slot in @slots { slot.track.sample_rate == sample_rate }
}

// A place in one of the queued tracks. It holds the whole track, so a claim about origins covers
// both the sound and the beats.
pub spec data Origin { number: Int, track: Track, position: Int }

// Where the music at a time comes from, or none if there's silence.
pub spec fn Timeline.origin_at(self, time: Int) -> Origin? {
  index = try @slots.find_where(slot => slot.covers(time))
  slot = @slots[index]
  Origin { number: slot.number, track: slot.track, position: slot.position_at(time) }
}

// The source frame that belongs at a time.
pub spec fn Timeline.frame_at(self, time: Int) -> Frame {
  origin = @origin_at(time) else return silence
  origin.track.frames.get(origin.position) else silence
}

// Whether a list has all the music between two times and nothing else, in order, with one stretch
// for each track.
pub spec fn Timeline.is_listed_by(self, stretches: [Stretch], from: Int, to: Int) -> Bool {
  (every stretch in stretches {
    from <= stretch.start < stretch.end <= to and @agrees_with(stretch)
  })
    and (every time in from..to {
      @origin_at(time) is none or any stretch in stretches { stretch.start <= time < stretch.end }
    })
    and every j in 0..stretches.size {
      every i in 0..j {
        stretches[i].end <= stretches[j].start
          and stretches[i].track_number < stretches[j].track_number
      }
    }
}

// Whether each frame of a stretch comes from the track and the position that it says.
spec fn Timeline.agrees_with(self, stretch: Stretch) -> Bool {
  every time in stretch.start..stretch.end {
    @origin_at(time) is some(origin)
      and origin.number == stretch.track_number
      and origin.position == stretch.position + time - stretch.start
  }
}

// Whether a skip may land at a time. It may in silence, which is where the last track ends.
pub spec fn Timeline.is_beat(self, time: Int) -> Bool {
  origin = @origin_at(time) else return true
  origin.track.is_beat(origin.position)
}

pub spec fn Timeline.is_first_beat(self, time: Int, earliest: Int) -> Bool {
  time >= earliest and @is_beat(time) and every t in earliest..time { not @is_beat(t) }
}

// The first beat from any time on is at most two seconds later.
pub proof fn first_beat_is_near(timeline: Timeline, time: Int, earliest: Int, sample_rate: Int) {
  require sample_rate >= 1, timeline.is_all_at(sample_rate), timeline.is_first_beat(time, earliest)
  claim time <= earliest + 2 * sample_rate

  // It's no later than the track's next beat, or the end that an earlier skip gave the track.
  if timeline.slots.find_where(slot => slot.covers(earliest)) is some(index) {
    slot = timeline.slots[index]
    beat = min(slot.start + slot.track.next_beat(earliest - slot.start), slot.end)
    prove timeline.is_beat(beat)
  }
}

pub spec fn Timeline.has_track_to_skip(self, earliest: Int) -> Bool {
  any slot in @slots { slot.end > earliest and not slot.is_skipped }
}

// The number of the track that a skip would end. If there's none, it's the next one to be queued.
pub spec fn Timeline.track_to_skip(self, earliest: Int) -> Int {
  index =
    @slots.find_where(slot => slot.end > earliest and not slot.is_skipped) else return @next_number

  @slots[index].number
}

// The number of the track that's playing at a time. In silence, it's the next one to be queued.
pub spec fn Timeline.track_at(self, time: Int) -> Int { @origin_at(time)?.number else @next_number }

// Whether the music moves on from one track at a time. What has been taken out was all that
// track's, and the one after it starts there from its first frame, unless it was the last.
pub spec fn Timeline.has_passed(self, number: Int, time: Int, before: Timeline) -> Bool {
  (every t in time..time + before.end() - @end() { before.track_at(t) == number })
    and @track_at(time) == number + 1
    and (@origin_at(time)?.position else 0) == 0
}

// Whether two times are a place in a track that hasn't been skipped, and that track's end.
pub spec fn Timeline.is_rest_of_track(self, from: Int, to: Int) -> Bool {
  any slot in @slots {
    not slot.is_skipped and slot.start <= from <= to and to == slot.end
  }
}

// What holds from the first frame that can be changed. Further back there may be gaps.
pub spec fn Timeline.is_ready(self, earliest: Int) -> Bool {
  @has_no_gaps(earliest) and @skips_are_prompt(earliest) and @skips_are_in_order(earliest)
}

spec fn Timeline.has_no_gaps(self, earliest: Int) -> Bool {
  every time in earliest..@end() { @has_music_at(time) }
}

// No skip that's waiting has a beat before its own.
spec fn Timeline.skips_are_prompt(self, earliest: Int) -> Bool {
  every slot in @slots {
    every time in max(earliest, slot.start)..slot.end {
      not (slot.is_skipped and slot.track.is_beat(slot.position_at(time)))
    }
  }
}

// The tracks that have been skipped come before those that still can be.
spec fn Timeline.skips_are_in_order(self, earliest: Int) -> Bool {
  every j in 0..@slots.size {
    every i in 0..j {
      if @slots[j].is_skipped { @slots[i].is_skipped or @slots[i].end <= earliest }
    }
  }
}
