// Why no skip waits long for its beat.
part of timeline

// The first beat from any time on is at most two seconds later.
pub proof fn first_beat_is_near(
  timeline: Timeline,
  time: Int,
  first_changeable: Int,
  sample_rate: Int,
) {
  require sample_rate >= 1,
    timeline.is_all_at(sample_rate),
    timeline.is_first_beat(time, first_changeable)
  claim time <= first_changeable + 2 * sample_rate

  // It's no later than the track's next beat, or the end that an earlier skip gave the track.
  if timeline.slots.find_where(slot => slot.covers(first_changeable)) is some(index) {
    slot = timeline.slots[index]
    beat =
      min(slot.start - slot.entry + slot.track.next_beat(slot.position(first_changeable)), slot.end)
    prove timeline.is_beat(beat)
  }
}
