// Which part of which track belongs at each time. It records where the buffered sound came from
// and plans what follows, so rendering can start again from any frame. The terms that the claims
// use are in definitions/.
import ./sound { Blend, Frame, Steps, blend_of_one, blended, fits, max_fade, silence, time_after }
import ./track { Track }

part definitions/timeline, definitions/timeline_edits
part proofs/beats, proofs/edits, proofs/shares

// When a mix begins. Before the first, it's as if there was one a whole fade before time 0.
type MixTime = Int where -max_fade <= it <= 1 << 56

// A track has its turn from `start` until just before `end`. A cut may bring the end forward, as
// far as the start, and the track then fades out from there. So it may sound after its turn.
// A skip and a removal both cut a track, but only a skipped one keeps its slot.
type Slot {
  number: Int,
  track: Track,
  start: Size,
  end: Size,
  entry: Size,          // The position that it plays at `start`.
  rise_start: MixTime,  // The last mix that began by `start`. The track's share rises from there.
  is_cut: Bool = false,
}

fn Slot.position_at(self, time: Int) -> Int {
  proved require @start <= time <= @limit()

  @entry + (time - @start)
}

// The time at which the track's frames run out.
fn Slot.limit(self) -> Int { @start + (@track.frames.size - @entry) }

// A share is a count of steps, so a track that's heard alone and in full has `steps` of them.
fn Slot.share_at(self, time: Int, steps: Steps) -> Int {
  proved require @is_valid()
  claim result == @share(time, steps)

  if not @start <= time < @stop(steps) { return 0 }
  if time < @end { return min(time - @rise_start + 1, steps) }
  min(@end - @rise_start, steps) - (time - @end + 1)
}

// The time from which the track is silent, because it has faded or its frames have run out.
fn Slot.stop(self, steps: Steps) -> Int {
  if @end == @start { return @end }
  min(@end + min(@end - @rise_start, steps) - 1, @limit())
}

pub type Timeline {
  slots: List<Slot>,
  pub readonly next_number: Int,
  pub readonly steps: Steps,
  pub readonly match_beats: Bool,
  pub readonly last_mix: MixTime,
}
  claim every slot in @slots { slot.is_valid() }
  claim every slot in @slots { slot.track.is_beat(slot.entry) }
  claim every slot in @slots { slot.end <= @last_mix or slot.rise_start == @last_mix }

  // A track that fades out makes room for all that come after it.
  claim every slot in @slots { not slot.is_mixed_out() or slot.end <= @last_mix }
  claim are_making_room(@slots)
  claim every j in 0..@slots.size {
    every i in 0..j { @slots[i].end <= @slots[j].start }
  }
  claim every j in 0..@slots.size {
    every i in 0..j { @slots[i].number < @slots[j].number }
  }
  claim every slot in @slots { slot.number < @next_number }

// One track sounds in the output from `start` until just before `end`, beginning at its frame
// `position`. Tracks are numbered from 0, in the order that they were queued.
pub data Stretch { start: Int, end: Int, track_number: Int, position: Int }

// The most frames that are mixed at once, since they have to fit on the stack.
pub const block_size = 256

// A skip ended a track's turn at `time`, and brought the rest of the queue forward by `distance`.
pub data Cut { time: Int, distance: Int }

pub fn Timeline.new(steps: Steps, match_beats: Bool) -> Timeline {
  Timeline { slots: [], next_number: 0, steps, match_beats, last_mix: -steps }
}

// Where the last track's turn ends, even if a skip has left it no frames.
pub fn Timeline.end(self) -> Int {
  claim every slot in @slots { slot.end <= result }
  claim result == 0 or any slot in @slots { slot.end == result }

  @slots.last()?.end else 0
}

// The time from which there is only silence. It's after `end` if a track is still fading out then,
// and before it if a track was queued into silence, and then skipped before it started.
pub fn Timeline.sound_end(self) -> Int {
  claim result == 0 or @has_sound_at(result - 1)
  claim every first_changeable: Int {
    if @is_ready(first_changeable) {
      @end() <= max(result, first_changeable)
        and every time in first_changeable..result { @has_sound_at(time) }
    }
  }

  claim every time: Int { time < result or not @has_sound_at(time) }

  fading = @count_fading()
  var end: Int = @slots[fading..].last_where(slot => slot.start < slot.end)?.end else 0
  for index, slot in @slots[..fading] {
    invariant every i in fading..@slots.size {
      @slots[i].start == @slots[i].end or @slots[i].end <= end
    }

    invariant every i in 0..index {
      @slots[i].start == @slots[i].end or @slots[i].stop(@steps) <= end
    }

    if slot.start < slot.end { end = max(end, slot.stop(@steps)) }
  }

  end
}

// Whether no track sounds at the first frame that can be changed.
pub fn Timeline.is_silent_at(self, first_changeable: Int) -> Bool {
  proved require @is_ready(first_changeable)
  claim result == not @has_sound_at(first_changeable)
  claim if result {
    every time: Int { time < first_changeable or not @has_sound_at(time) }
  }

  // This doesn't ask `sound_end`, which would search all the skipped tracks on every command.
  @end() <= first_changeable
    and @slots[..@count_fading()].all(slot => slot.stop(@steps) <= first_changeable)
}

// Adds a track after the others, but not before `first_changeable`, and returns when it starts.
pub fn Timeline.append(edit self, take track: Track, first_changeable: Size) -> Size {
  spec before = old self

  proved require @is_ready(first_changeable)
  claim result == max(before.end(), first_changeable)
  claim @end() == result + (old track).frames.size - @entry_of(old track, result)
  claim @sound_end() == max(@end(), before.sound_end()) by { prove @has_sound_at(@end() - 1) }
  claim @next_number == before.next_number + 1
  claim @has_settings_of(before) and @last_mix == before.last_mix
  claim every time: Int { result <= time < @end() or @is_same_at(time, before) }
  claim every time in result..@end() {
    identical(
      @origin_at(time),
      some(Origin {
        number: before.next_number,
        track: old track,
        position: @entry_of(old track, result) + time - result,
      }),
    )
  }

  claim @keeps_tracks_before(before.next_number, before)
  claim every number: Int {
    @holds(number) == (before.holds(number) or number == before.next_number)
  }

  claim @keeps_the_break_at(first_changeable, before)
  claim @is_ready(first_changeable)
  claim @track_to_skip(first_changeable) == before.track_to_skip(first_changeable)

  start = max(@end(), first_changeable)
  entry = if @match_beats and start == @last_mix { track.lead_in() } else { 0 }
  end = time_after(start, track.frames.size - entry)
  @slots.push(Slot { number: @next_number, track, start, end, entry, rise_start: @last_mix })
  @next_number += 1
  prove every t: Int { start <= t < end or @is_same_at(t, before) } by {
    if not start <= t < end { slots_agree(self, before, t) }
  }

  start
}

// Ends the current track on its first beat from `first_changeable` on, and brings the others
// forward. If a skip is already waiting for that beat, this one drops the track that would have
// started there. A beat that's partway through the track makes a mix.
pub fn Timeline.skip(edit self, first_changeable: Size) -> Cut? {
  spec before = old self
  spec number = before.track_to_skip(first_changeable)

  proved require @is_ready(first_changeable)
  claim (result is not none) == before.has_track_to_skip(first_changeable)
  claim result is none or before.has_sound_at(first_changeable)
  claim if result is none { identical(self, before) }
  claim @next_number == before.next_number and @has_settings_of(before)
  claim if result is some(cut) {
    before.is_first_beat(cut.time, first_changeable)
      and before.is_rest_of_track(cut.time, cut.time + cut.distance - @position_at(cut.time))
      and @end() == before.end() - cut.distance
      and cut.distance >= 0
  }

  claim if result is some(cut) {
    every t: Int {
      identical(@origin_at(t), before.origin_at(if t < cut.time { t } else { t + cut.distance }))
    }
  }

  claim if result is some(cut) {
    every t: Int {
      if cut.distance > 0 and cut.time <= t < before.end() {
        @has_moved_at(t, before)
      } else {
        @is_same_at(t, before)
      }
    }
  }

  claim if result is some(cut) {
    @has_passed(number, cut.time, before)
      and @track_to_skip(first_changeable) == before.track_after(number)
  }

  claim every other: Int {
    @holds(other) == before.holds(other) and @track_after(other) == before.track_after(other)
  }

  claim if result is some(cut) {
    @fades_out(number, cut.time, before) and @keeps_tracks_before(number, before)
  }

  claim @keeps_the_break_at(first_changeable, before)
  claim @is_ready(first_changeable)

  index = try @slots.find_where(slot => slot.end > first_changeable and not slot.is_cut)
  slot = @slots[index]
  position = slot.track.next_beat(slot.position_at(max(first_changeable, slot.start)))
  beat = slot.start + (position - slot.entry)
  proof queue_is_plain(self, index, first_changeable)
  distance = @cut(index, beat)

  proof cut_moves_the_queue(self, before, index, beat, distance)
  proof cut_keeps_the_rest(self, before, index, beat, distance)
  proof cut_fades_out(self, before, index, beat, distance)
  proof cut_passes(self, before, index, beat, distance)
  proof cut_is_prompt(before, index, beat, first_changeable)
  proof cut_stays_ready(self, before, index, beat, distance, first_changeable)
  Cut { time: beat, distance }
}

// Takes out a track that starts no sooner than `first_changeable` and hasn't been skipped, and
// brings the others forward. Returns when it would have started.
pub fn Timeline.remove(edit self, number: Int, first_changeable: Size) -> Size? {
  spec before = old self

  proved require @is_ready(first_changeable)
  claim (result is not none) == before.can_remove(number, first_changeable)
  claim if result is none { identical(self, before) }
  claim @next_number == before.next_number
  claim @has_settings_of(before) and @last_mix == before.last_mix
  claim if result is some(start) { start >= first_changeable and before.has_sound_at(start) }
  claim if result is some(start) { @lacks_track(number, start, before) }
  claim if result is some(start) {
    every t: Int {
      if start <= t < before.end() { @has_moved_at(t, before) } else { @is_same_at(t, before) }
    }
  }

  claim if result is not none {
    to_skip = before.track_to_skip(first_changeable)
    @track_to_skip(first_changeable)
      == if to_skip == number { before.track_after(number) } else { to_skip }
  }

  claim every rate: Int {
    if before.is_all_at(rate) { @is_all_at(rate) }
  }

  claim @keeps_the_break_at(first_changeable, before)
  claim @is_ready(first_changeable)

  index = @slots.partition_point(slot => slot.number < number)
  slot = try @slots.get(index)
  prove slot.start == slot.end or @voice_at(slot.number, slot.start) is not none
  if slot.number != number or slot.is_cut or slot.start < first_changeable { return none }

  // It's dropped whole, as by a second press, and then its empty slot goes too.
  start = slot.start
  proof queue_is_plain(self, index, first_changeable)
  distance = @cut(index, start)
  spec dropped = self
  @slots.remove(index)

  proof removal_moves_the_queue(self, dropped, before, index, distance)
  proof removal_keeps_the_rest(self, dropped, before, index, distance)
  proof removal_stays_ready(self, dropped, before, index, distance, first_changeable)
  start
}

// Ends a track's turn on a beat, for a skip or a removal, and returns how far that brings the
// others forward.
fn Timeline.cut(edit self, index: Int, beat: Size) -> Int {
  proved require @can_cut(index, beat)
  claim @is_cut_of(old self, index, beat, result)

  edit ended = @slots[index]
  var distance: Int = ended.end - beat
  if ended.start < beat < ended.end { @last_mix = beat }
  ended.end = beat
  ended.is_cut = true

  // Leaving out the next track's lead-in is like skipping a little more.
  if @match_beats and beat == @last_mix and edit @slots.get(index + 1) is some(next) {
    next.entry = next.track.lead_in()
    next.start += next.entry
    distance += next.entry
  }

  spec unmoved = @slots
  for later in index + 1..@slots.size {
    invariant @slots.size == unmoved.size and every i, slot in @slots {
      if index < i < later {
        slot.is_moved(unmoved[i], distance, @last_mix)
      } else {
        identical(slot, unmoved[i])
      }
    }

    edit slot = @slots[later]
    slot.start -= distance
    slot.end -= distance
    slot.rise_start = @last_mix
  }

  distance
}

// Returns the frames from a time to the end of a track's turn, if it's heard alone and in full.
pub fn Timeline.frames_from(self, time: Int) -> [Frame]? {
  claim (result is not none) == (@share_of(@track_at(time), time) == @steps)
  claim if result is some(frames) {
    frames.size > 0 and every t in time..time + frames.size { frames[t - time] == @frame_at(t) }
  }

  slot = try @slots.get(@count_ended(time))
  if slot.share_at(time, @steps) < @steps { return none }
  prove every t in time..slot.end { @frame_at(t) == slot.frame_at(t) } by {
    heard_alone(self, @count_ended(time), t)
  }

  slot.track.frames[slot.position_at(time)..slot.position_at(slot.end)]
}

// Gives the music from a time on, with each track at its share, and at full volume.
pub fn Timeline.mix(self, start: Size, edit out: [Frame]) {
  require out.size <= block_size
  claim every i in 0..out.size { out[i] == @frame_at(start + i) }

  // The queue may be long, so a track is left out unless it may be fading or has its turn in this
  // block.
  fading = @count_fading()
  first = max(fading, @count_ended(start))
  last = max(first, @slots.partition_point(slot => slot.start < start + out.size))

  var blends = [Blend { left: 0, right: 0 }; block_size]
  @add_tracks(0, fading, start, edit blends[..out.size])
  prove every i in 0..out.size { @is_blend_of(blends[i], first, start + i) } by {
    silent_run(@slots, fading, first, start + i, @steps)
  }

  @add_tracks(first, last, start, edit blends[..out.size])
  prove every i in 0..out.size { @is_blend_of(blends[i], @slots.size, start + i) } by {
    silent_run(@slots, last, @slots.size, start + i, @steps)
  }

  for i in 0..out.size {
    proof totals_fit(self, @slots.size, start + i)
    out[i] = blends[i].frame(@steps)
  }
}

// Adds a run of slots to blends that hold all the earlier ones.
fn Timeline.add_tracks(self, first: Int, last: Int, start: Size, edit blends: [Blend]) {
  proved require 0 <= first <= last <= @slots.size
  proved require every i in 0..blends.size { @is_blend_of(blends[i], first, start + i) }
  claim every i in 0..blends.size { @is_blend_of(blends[i], last, start + i) }

  for index in first..last {
    invariant every i in 0..blends.size { @is_blend_of(blends[i], index, start + i) }

    prove every i in 0..blends.size { is_in_range(blends[i]) } by {
      totals_fit(self, index, start + i)
    }

    @slots[index].add_to(edit blends, start, @steps)
  }
}

fn Slot.add_to(self, edit blends: [Blend], start: Size, steps: Steps) {
  proved require @is_valid() and every blend in blends { is_in_range(blend) }
  claim every i in 0..blends.size { @is_added(blends[i], (old blends)[i], start + i, steps) }

  for time in max(@start, start)..min(@stop(steps), start + blends.size) {
    frame = @track.frames[@position_at(time)]
    share = @share_at(time, steps)
    blends[time - start].left += frame.left * share
    blends[time - start].right += frame.right * share
  }
}

// Lists the music between two times. Whatever it leaves out is silence.
pub fn Timeline.stretches(self, from: Int, to: Int) -> List<Stretch> {
  claim @is_listed_by(result, from, to)

  @slots.filter_map(slot => {
    start = max(slot.start, from)
    end = min(slot.stop(@steps), to)
    if start >= end { return none }
    Stretch { start, end, track_number: slot.number, position: slot.position_at(start) }
  })
}

// Lets go of the tracks that have stopped sounding by a time.
pub fn Timeline.forget_before(edit self, time: Int) {
  claim @is_same_from(time, old self)
  claim @holds_nothing_ended_by(time)
  claim every slot in old @slots { slot.end <= time or @holds(slot.number) }

  // A track may finish fading before one that was skipped earlier, so this may take several runs.
  var end = @count_ended(time)
  while end > 0 {
    // Only tracks that are silent from `time` on have gone.
    invariant end <= @slots.size and @is_same_from(time, old self)
    invariant every i, slot in @slots {
      if i < end { slot.end <= time } else { slot.stop(@steps) > time }
    }

    decreases end

    sounding = @slots[..end].find_last_where(slot => slot.stop(@steps) > time) else -1
    spec before = self
    @slots.remove_range(sounding + 1, end)
    proof forgetting_keeps_the_rest(self, before, sounding + 1, end, time)
    end = sounding
  }

  prove every slot in old @slots { slot.end <= time or @has_turn_after(slot.number, time) }
}

// How many tracks' turns have ended by a time.
fn Timeline.count_ended(self, time: Int) -> Int { @slots.partition_point(slot => slot.end <= time) }

// How many tracks may be fading out. They're the first ones, whose turns ended by the last mix.
fn Timeline.count_fading(self) -> Int { @count_ended(@last_mix) }
