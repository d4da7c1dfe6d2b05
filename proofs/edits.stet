// What a skip, a removal and a fill do to the slots, and what that means for each time.
part of timeline

// Whether a track may be ended at a time, with the rest of the queue lined up behind it.
spec fn Timeline.can_cut(self, index: Int, beat: Int) -> Bool {
  0 <= index < @slots.size
    and @last_mix <= @slots[index].start <= beat <= @slots[index].end
    and (every i in index..@slots.size {
      not @slots[i].is_cut and @slots[i].rise_start == @last_mix
    })
    and (every i in index + 1..@slots.size { @slots[i].entry == 0 })
    and (index + 1 == @slots.size or @slots[index + 1].start == @slots[index].end)
}

spec fn Timeline.is_next_to_skip(self, index: Int, first_changeable: Int) -> Bool {
  0 <= index < @slots.size
    and @slots[index].end > first_changeable
    and not @slots[index].is_cut
    and every i in 0..index { @slots[i].is_cut or @slots[i].end <= first_changeable }
}

proof fn queue_is_plain(timeline: Timeline, index: Int, first_changeable: Int) {
  require timeline.is_ready(first_changeable), 0 <= index < timeline.slots.size
  require timeline.slots[index].end > first_changeable, not timeline.slots[index].is_cut
  claim timeline.can_cut(index, timeline.slots[index].end)

  if index + 1 < timeline.slots.size { prove timeline.has_turn_at(timeline.slots[index].end) }
}

spec fn Slot.is_same_track(self, other: Slot) -> Bool {
  @number == other.number and identical(@track, other.track)
}

spec fn Slot.is_moved(self, before: Slot, distance: Int, mix: Int) -> Bool {
  @is_same_track(before)
    and @start == before.start - distance
    and @end == before.end - distance
    and @entry == before.entry
    and @rise_start == mix
    and @is_cut == before.is_cut
}

spec fn Timeline.is_cut_of(self, before: Timeline, index: Int, beat: Int, distance: Int) -> Bool {
  if not before.can_cut(index, beat) or @slots.size != before.slots.size { return false }
  (slot, was) = (@slots[index], before.slots[index])
  lead_in = if index + 1 < @slots.size { @entry_of(@slots[index + 1].track, beat) } else { 0 }
  @has_settings_of(before)
    and @next_number == before.next_number
    and @last_mix == (if was.start < beat < was.end { beat } else { before.last_mix })
    and distance == was.end - beat + lead_in
    and (every i in 0..index { identical(@slots[i], before.slots[i]) })
    and slot.is_same_track(was)
    and slot.start == was.start
    and slot.end == beat
    and slot.entry == was.entry
    and slot.rise_start == was.rise_start
    and slot.is_cut
    and every i in index + 1..@slots.size {
      @slots[i].is_same_track(before.slots[i])
        and @slots[i].entry == (if i == index + 1 { lead_in } else { 0 })
        and @slots[i].start == before.slots[i].start + @slots[i].entry - distance
        and @slots[i].end == before.slots[i].end - distance
        and @slots[i].rise_start == @last_mix
        and not @slots[i].is_cut
    }
}

proof fn cut_moves_the_queue(
  after: Timeline,
  before: Timeline,
  index: Int,
  beat: Int,
  distance: Int,
) {
  require after.is_cut_of(before, index, beat, distance)
  claim distance >= 0 and after.end() == before.end() - distance
  claim every t: Int {
    identical(after.origin_at(t), before.origin_at(if t < beat { t } else { t + distance }))
  }
}

proof fn cut_keeps_the_rest(
  after: Timeline,
  before: Timeline,
  index: Int,
  beat: Int,
  distance: Int,
) {
  require after.is_cut_of(before, index, beat, distance)
  claim after.keeps_tracks_before(before.slots[index].number, before)
  claim every t: Int {
    (distance > 0 and beat <= t < before.end()) or after.is_same_at(t, before)
  } by {
    if not (distance > 0 and beat <= t < before.end()) { slots_agree(after, before, t) }
  }
}

proof fn cut_fades_out(after: Timeline, before: Timeline, index: Int, beat: Int, distance: Int) {
  require after.is_cut_of(before, index, beat, distance)
  claim after.fades_out(before.slots[index].number, beat, before)
}

proof fn cut_passes(after: Timeline, before: Timeline, index: Int, beat: Int, distance: Int) {
  require after.is_cut_of(before, index, beat, distance)
  claim after.has_passed(before.slots[index].number, beat, before)
  claim before.is_rest_of_track(beat, beat + distance - after.position_at(beat))
}

// Whether a time is a track's first beat from `first_changeable` on.
spec fn Slot.is_first_beat(self, beat: Int, first_changeable: Int) -> Bool {
  max(first_changeable, @start) <= beat <= @end
    and @track.is_beat(@position(beat))
    and every time in max(first_changeable, @start)..beat { not @track.is_beat(@position(time)) }
}

proof fn cut_is_prompt(timeline: Timeline, index: Int, beat: Int, first_changeable: Int) {
  require timeline.is_ready(first_changeable), timeline.is_next_to_skip(index, first_changeable)
  require timeline.slots[index].is_first_beat(beat, first_changeable)
  claim timeline.is_first_beat(beat, first_changeable)
}

proof fn cut_stays_ready(
  after: Timeline,
  before: Timeline,
  index: Int,
  beat: Int,
  distance: Int,
  first_changeable: Int,
) {
  require after.is_cut_of(before, index, beat, distance)
  require before.is_ready(first_changeable), before.is_next_to_skip(index, first_changeable)
  require before.slots[index].is_first_beat(beat, first_changeable)
  claim after.is_ready(first_changeable)
  claim every t in beat..before.end() { distance == 0 or after.has_moved_at(t, before) } by {
    prove before.has_turn_at(t)
  }

  claim after.track_to_skip(first_changeable) == before.track_after(before.slots[index].number)

  // The turns have only moved, so no gap has opened.
  cut_moves_the_queue(after, before, index, beat, distance)
  prove every t in first_changeable..after.end() { after.has_turn_at(t) } by {
    prove before.has_turn_at(if t < beat { t } else { t + distance })
  }
}

spec fn Timeline.lacks_run(self, before: Timeline, first: Int, last: Int) -> Bool {
  0 <= first <= last <= before.slots.size
    and @differs_only_in_slots(before)
    and @slots.size == before.slots.size - (last - first)
    and (every i in 0..first { identical(@slots[i], before.slots[i]) })
    and (every i in first..@slots.size { identical(@slots[i], before.slots[i + (last - first)]) })
    and every i in last..before.slots.size {
      identical(@slots[i - (last - first)], before.slots[i])
    }
}

spec fn Timeline.lacks_ended_run(self, before: Timeline, first: Int, last: Int, time: Int) -> Bool {
  @lacks_run(before, first, last)
    and (every i in first..last { before.slots[i].stop(@steps) <= time })
    and every i in 0..last { before.slots[i].end <= time }
}

proof fn totals_ignore_a_silent_run(
  after: Timeline,
  before: Timeline,
  first: Int,
  last: Int,
  count: Int,
  time: Int,
) {
  require after.lacks_run(before, first, last), first <= count <= after.slots.size
  require every i in first..last { before.slots[i].share(time, after.steps) == 0 }
  claim totals(after.slots[..count], time, after.steps)
    == totals(before.slots[..count + last - first], time, after.steps)
  decreases count

  if count == first {
    silent_run(before.slots, first, last, time, after.steps)
  } else {
    totals_ignore_a_silent_run(after, before, first, last, count - 1, time)
  }
}

proof fn forgetting_keeps_a_time(
  after: Timeline,
  before: Timeline,
  first: Int,
  last: Int,
  time: Int,
) {
  require after.lacks_ended_run(before, first, last, time)
  claim after.is_same_at(time, before)
  claim if before.is_ready(time) { after.is_ready(time) }
  claim after.track_to_skip(time) == before.track_to_skip(time)

  totals_ignore_a_silent_run(after, before, first, last, after.slots.size, time)
  prove max(after.end(), time) == max(before.end(), time)
}

proof fn forgetting_keeps_the_rest(
  after: Timeline,
  before: Timeline,
  first: Int,
  last: Int,
  from: Int,
) {
  require after.lacks_ended_run(before, first, last, from)
  claim after.is_same_from(from, before)

  prove every time: Int {
    if time >= from {
      after.is_same_at(time, before)
        and (after.is_ready(time) or not before.is_ready(time))
        and after.track_to_skip(time) == before.track_to_skip(time)
    }
  } by {
    forgetting_keeps_a_time(after, before, first, last, time)
  }
}

// Whether a track was cut at its start, which gave `dropped`, and its empty slot then taken out.
spec fn Timeline.is_removal_of(
  self,
  dropped: Timeline,
  before: Timeline,
  index: Int,
  distance: Int,
) -> Bool {
  0 <= index < before.slots.size
    and dropped.is_cut_of(before, index, before.slots[index].start, distance)
    and @lacks_run(dropped, index, index + 1)
}

proof fn empty_slot_is_unheard(after: Timeline, before: Timeline, index: Int, time: Int) {
  require after.lacks_run(before, index, index + 1)
  require before.slots[index].start == before.slots[index].end
  claim after.is_same_at(time, before)

  totals_ignore_a_silent_run(after, before, index, index + 1, after.slots.size, time)
}

proof fn removal_moves_the_queue(
  after: Timeline,
  dropped: Timeline,
  before: Timeline,
  index: Int,
  distance: Int,
) {
  require after.is_removal_of(dropped, before, index, distance)

  spec slot = before.slots[index]
  claim after.lacks_track(slot.number, slot.start, before)

  prove every t: Int { after.is_same_at(t, dropped) } by {
    empty_slot_is_unheard(after, dropped, index, t)
  }

  cut_moves_the_queue(dropped, before, index, slot.start, distance)
  cut_keeps_the_rest(dropped, before, index, slot.start, distance)
  cut_passes(dropped, before, index, slot.start, distance)
}

proof fn removal_keeps_the_rest(
  after: Timeline,
  dropped: Timeline,
  before: Timeline,
  index: Int,
  distance: Int,
) {
  require after.is_removal_of(dropped, before, index, distance)

  spec start = before.slots[index].start
  claim every t: Int { start <= t < before.end() or after.is_same_at(t, before) } by {
    empty_slot_is_unheard(after, dropped, index, t)
    cut_keeps_the_rest(dropped, before, index, start, distance)
  }
}

proof fn removal_stays_ready(
  after: Timeline,
  dropped: Timeline,
  before: Timeline,
  index: Int,
  distance: Int,
  first_changeable: Int,
) {
  require after.is_removal_of(dropped, before, index, distance)

  spec slot = before.slots[index]
  spec to_skip = before.track_to_skip(first_changeable)

  require before.is_ready(first_changeable), slot.start >= first_changeable

  claim after.is_ready(first_changeable)
  claim every t in slot.start..before.end() { after.has_moved_at(t, before) } by {
    prove before.has_turn_at(t)
    empty_slot_is_unheard(after, dropped, index, t)
  }

  claim after.track_to_skip(first_changeable)
    == if to_skip == slot.number { before.track_after(to_skip) } else { to_skip }

  prove slot.start == first_changeable or before.has_turn_at(slot.start - 1)
  prove slot.start <= max(after.end(), first_changeable)
  cut_moves_the_queue(dropped, before, index, slot.start, distance)
  prove every t in first_changeable..after.end() { after.has_turn_at(t) } by {
    prove before.has_turn_at(if t < slot.start { t } else { t + distance })
    empty_slot_is_unheard(after, dropped, index, t)
  }
}
