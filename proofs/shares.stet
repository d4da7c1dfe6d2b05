// Why the shares never add up to more than a whole, and what follows for the sums of a mix.
part of timeline

// Whether a blend holds just the first few tracks.
spec fn Timeline.is_blend_of(self, blend: Blend, count: Int, time: Int) -> Bool {
  0 <= count <= @slots.size
    and blend.left == totals(@slots[..count], time, @steps).left
    and blend.right == totals(@slots[..count], time, @steps).right
}

spec fn is_in_range(blend: Blend) -> Bool {
  fits(blend.left, max_fade) and fits(blend.right, max_fade)
}

spec fn Slot.is_added(self, blend: Blend, before: Blend, time: Int, steps: Int) -> Bool {
  blend.left == before.left + @frame_at(time).left * @share(time, steps)
    and blend.right == before.right + @frame_at(time).right * @share(time, steps)
}

proof fn one_more(slots: [Slot], index: Int, time: Int, steps: Int) {
  require 0 <= index < slots.size

  spec before = totals(slots[..index], time, steps)
  spec after = totals(slots[..index + 1], time, steps)
  spec share = slots[index].share(time, steps)
  claim after.shares == before.shares + share
  claim after.left == before.left + slots[index].frame_at(time).left * share
  claim after.right == before.right + slots[index].frame_at(time).right * share
}

proof fn silent_run(slots: [Slot], first: Int, last: Int, time: Int, steps: Int) {
  require 0 <= first <= last <= slots.size
  require every i in first..last { slots[i].share(time, steps) == 0 }
  claim totals(slots[..last], time, steps) == totals(slots[..first], time, steps)
  decreases last

  if last > first { silent_run(slots, first, last - 1, time, steps) }
}

// Tracks whose turns are over leave room for a rise that began after they were skipped. Each one
// that fades holds no more than it had gained since its own rise began, less the next rise.
proof fn fades_leave_room(timeline: Timeline, count: Int, mix: Int, time: Int) {
  spec slots = timeline.slots

  require 0 <= count <= slots.size
  require every i in 0..count {
    slots[i].end <= time and (not slots[i].is_mixed_out() or slots[i].end <= mix)
  }

  claim totals(slots[..count], time, timeline.steps).shares + risen(mix, time, timeline.steps)
    <= timeline.steps

  decreases count

  if count > 0 {
    slot = slots[count - 1]
    fades_leave_room(
      timeline,
      count - 1,
      if slot.is_mixed_out() { slot.rise_start } else { mix },
      time,
    )
  }
}

proof fn totals_fit(timeline: Timeline, count: Int, time: Int) {
  require 0 <= count <= timeline.slots.size

  spec sums = totals(timeline.slots[..count], time, timeline.steps)
  claim 0 <= sums.shares <= timeline.steps
  claim fits(sums.left, sums.shares) and fits(sums.right, sums.shares)

  decreases count

  if count > 0 {
    slot = timeline.slots[count - 1]
    one_more(timeline.slots, count - 1, time, timeline.steps)
    totals_fit(timeline, count - 1, time)
    if slot.covers(time) {
      fades_leave_room(timeline, count - 1, slot.rise_start, time)
    } else if slot.end <= time {
      fades_leave_room(timeline, count, timeline.last_mix, time)
    }
  }
}

// A track with a whole share leaves none for the others.
proof fn heard_alone(timeline: Timeline, index: Int, time: Int) {
  spec slots = timeline.slots

  require 0 <= index < slots.size, slots[index].share(time, timeline.steps) == timeline.steps

  claim timeline.frame_at(time) == slots[index].frame_at(time)

  totals_fit(timeline, index, time)
  totals_fit(timeline, index + 1, time)
  silent_run(slots, index + 1, slots.size, time, timeline.steps)
  blend_of_one(slots[index].frame_at(time), timeline.steps)
}

pub proof fn heard_in_full(timeline: Timeline, number: Int, time: Int) {
  claim if timeline.voice_at(number, time) is some(voice) and voice.share == timeline.steps {
    voice.track.frames.get(voice.position) == timeline.frame_at(time)
  }

  if timeline.slots.find_where(slot => slot.number == number) is some(index) {
    if timeline.slots[index].share(time, timeline.steps) == timeline.steps {
      heard_alone(timeline, index, time)
    }
  }
}

pub proof fn shares_fit(timeline: Timeline, time: Int) {
  spec sums = timeline.totals_at(time)
  claim 0 <= sums.shares <= timeline.steps
  claim fits(sums.left, timeline.steps) and fits(sums.right, timeline.steps)

  totals_fit(timeline, timeline.slots.size, time)
}

pub proof fn silent_without_tracks(timeline: Timeline, time: Int) {
  require not timeline.has_sound_at(time)
  claim timeline.frame_at(time) == silence

  silent_run(timeline.slots, 0, timeline.slots.size, time, timeline.steps)
}

spec fn Slot.agrees_at(self, other: Slot, time: Int, steps: Int) -> Bool {
  @number == other.number
    and @covers(time) == other.covers(time)
    and identical(@voice_at(time, steps), other.voice_at(time, steps))
}

proof fn totals_agree(slots: [Slot], others: [Slot], count: Int, time: Int, steps: Int) {
  require 0 <= count <= slots.size, count <= others.size
  require every i in 0..count { slots[i].agrees_at(others[i], time, steps) }
  claim totals(slots[..count], time, steps) == totals(others[..count], time, steps)
  decreases count

  if count > 0 {
    totals_agree(slots, others, count - 1, time, steps)
    one_more(slots, count - 1, time, steps)
    one_more(others, count - 1, time, steps)
  }
}

// A time is as it was if each track does there what it did, and any new ones are silent.
proof fn slots_agree(after: Timeline, before: Timeline, time: Int) {
  spec count = before.slots.size

  require after.steps == before.steps, count <= after.slots.size
  require every i in 0..count { after.slots[i].agrees_at(before.slots[i], time, after.steps) }
  require every i in count..after.slots.size { after.slots[i].share(time, after.steps) == 0 }

  claim after.is_same_at(time, before)

  totals_agree(after.slots, before.slots, count, time, after.steps)
  silent_run(after.slots, count, after.slots.size, time, after.steps)
}
