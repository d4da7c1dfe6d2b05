// The terms in which claims describe one timeline. They're never compiled. Where one says again
// what the code works out, that's on purpose, so that a slip in the code doesn't change it too.
part of timeline

// --- One slot ---

spec fn Slot.is_valid(self) -> Bool {
  @rise_start <= @start <= @end <= @limit()
    and (@is_cut or @end == @limit())
    and @entry < @track.frames.size
    and (@entry == 0 or @start == @rise_start)
}

spec fn Slot.covers(self, time: Int) -> Bool { @start <= time < @end }

// Whether a skip ended the track's turn partway through, and so made a mix.
spec fn Slot.is_mixed_out(self) -> Bool { @start < @end < @limit() }

spec fn are_making_room(slots: [Slot]) -> Bool {
  every j in 0..slots.size {
    every i in 0..j {
      not slots[i].is_mixed_out() or slots[i].end <= slots[j].rise_start
    }
  }
}

spec fn Slot.position(self, time: Int) -> Int { @entry + time - @start }

spec fn Slot.frame_at(self, time: Int) -> Frame { @track.frames.get(@position(time)) else silence }

// The share that has been gained by a time, since a mix began.
spec fn risen(mix: Int, time: Int, steps: Int) -> Int { max(0, min(time - mix + 1, steps)) }

spec fn Slot.share(self, time: Int, steps: Int) -> Int {
  if @covers(time) {
    risen(@rise_start, time, steps)
  } else if @start < @end <= time < @limit() {
    max(risen(@rise_start, @end - 1, steps) - (time - @end + 1), 0)
  } else {
    0
  }
}

spec fn Slot.voice_at(self, time: Int, steps: Int) -> Voice? {
  share = @share(time, steps)
  if share == 0 { return none }
  Voice { track: @track, position: @position(time), share }
}

// --- The tracks that are held ---

// Whether a track has been queued, and hasn't been removed or let go of.
pub spec fn Timeline.holds(self, number: Int) -> Bool {
  any slot in @slots { slot.number == number }
}

spec fn Timeline.has_turn_after(self, number: Int, time: Int) -> Bool {
  any slot in @slots { slot.number == number and slot.end > time }
}

// The next number that's held after one. If there's none, it's the next one to be queued.
pub spec fn Timeline.track_after(self, number: Int) -> Int {
  index = @slots.find_where(slot => slot.number > number) else return @next_number
  @slots[index].number
}

pub spec fn Timeline.holds_nothing_ended_by(self, time: Int) -> Bool {
  every slot in @slots { slot.stop(@steps) > time }
}

pub spec fn Timeline.is_all_at(self, sample_rate: Int) -> Bool {
  every slot in @slots { slot.track.sample_rate == sample_rate }
}

// --- Whose turn it is, which leaves out fades ---

// A place in one of the queued tracks. It holds the whole track, so a claim about origins covers
// both the sound and the beats.
pub spec data Origin { number: Int, track: Track, position: Int }

// Whether it's some track's turn at a time. A track that's only fading out doesn't count.
pub spec fn Timeline.has_turn_at(self, time: Int) -> Bool {
  any slot in @slots { slot.covers(time) }
}

// The track whose turn it is at a time, if there is one. Others may still be fading out.
pub spec fn Timeline.origin_at(self, time: Int) -> Origin? {
  index = try @slots.find_where(slot => slot.covers(time))
  slot = @slots[index]
  Origin { number: slot.number, track: slot.track, position: slot.position(time) }
}

// The number of the track that's playing at a time. In silence, it's the next one to be queued.
pub spec fn Timeline.track_at(self, time: Int) -> Int { @origin_at(time)?.number else @next_number }

// Its position, or 0 if there's none.
pub spec fn Timeline.position_at(self, time: Int) -> Int { @origin_at(time)?.position else 0 }

// The position at which a track enters, if it starts at a time.
pub spec fn Timeline.entry_of(self, track: Track, time: Int) -> Int {
  if @match_beats and time == @last_mix { track.lead_in() } else { 0 }
}

// --- What sounds, which includes fades ---

// What one track adds to the sound at a time. Its share is above 0.
pub spec data Voice { track: Track, position: Int, share: Int }

// Whether some track sounds at a time, even one that's fading out.
pub spec fn Timeline.has_sound_at(self, time: Int) -> Bool {
  any slot in @slots { slot.share(time, @steps) > 0 }
}

// Whether one track sounds both at a time and in the frame before it.
pub spec fn Timeline.plays_on_at(self, time: Int) -> Bool {
  any slot in @slots {
    slot.share(time - 1, @steps) > 0 and slot.share(time, @steps) > 0
  }
}

pub spec fn Timeline.voice_at(self, number: Int, time: Int) -> Voice? {
  index = try @slots.find_where(slot => slot.number == number)
  @slots[index].voice_at(time, @steps)
}

pub spec fn Timeline.share_of(self, number: Int, time: Int) -> Int {
  @voice_at(number, time)?.share else 0
}

// Sums over the tracks at a time: of their shares, and of each sample times its share.
pub spec data Totals { shares: Int, left: Int, right: Int }

spec fn totals(slots: [Slot], time: Int, steps: Int) -> Totals {
  Totals {
    shares: slots.sum(slot => slot.share(time, steps)),
    left: slots.sum(slot => slot.frame_at(time).left * slot.share(time, steps)),
    right: slots.sum(slot => slot.frame_at(time).right * slot.share(time, steps)),
  }
}

pub spec fn Timeline.totals_at(self, time: Int) -> Totals { totals(@slots, time, @steps) }

// The sound that belongs at a time, at full volume.
pub spec fn Timeline.frame_at(self, time: Int) -> Frame {
  opaque
  blended(@totals_at(time).left, @totals_at(time).right, @steps)
}

// Whether a list has all the music between two times and nothing else, in queue order, with one
// stretch for each track. They only overlap if there's a fade.
pub spec fn Timeline.is_listed_by(self, stretches: [Stretch], from: Int, to: Int) -> Bool {
  (every stretch in stretches {
    from <= stretch.start < stretch.end <= to and @agrees_with(stretch)
  })
    and (every number: Int {
      every time in from..to {
        @voice_at(number, time) is none or any stretch in stretches {
          stretch.track_number == number and stretch.start <= time < stretch.end
        }
      }
    })
    and every j in 0..stretches.size {
      every i in 0..j {
        (@steps > 1 or stretches[i].end <= stretches[j].start)
          and stretches[i].track_number < stretches[j].track_number
      }
    }
}

// Whether a stretch's track sounds in each of its frames, from the position that it says.
spec fn Timeline.agrees_with(self, stretch: Stretch) -> Bool {
  every time in stretch.start..stretch.end {
    @voice_at(stretch.track_number, time) is some(voice)
      and voice.position == stretch.position + time - stretch.start
  }
}

// --- What a skip or a removal may do ---

// Whether a skip may land at a time. It may in silence, which is where the last track ends.
pub spec fn Timeline.is_beat(self, time: Int) -> Bool {
  origin = @origin_at(time) else return true
  origin.track.is_beat(origin.position)
}

pub spec fn Timeline.is_first_beat(self, time: Int, first_changeable: Int) -> Bool {
  time >= first_changeable
    and @is_beat(time)
    and every t in first_changeable..time { not @is_beat(t) }
}

// Whether two times are a place in a track that hasn't been skipped, and that track's end.
pub spec fn Timeline.is_rest_of_track(self, from: Int, to: Int) -> Bool {
  any slot in @slots {
    not slot.is_cut and slot.start <= from <= to and to == slot.end
  }
}

pub spec fn Timeline.has_track_to_skip(self, first_changeable: Int) -> Bool {
  any slot in @slots { slot.end > first_changeable and not slot.is_cut }
}

// The number of the track that a skip would end. If there's none, it's the next one to be queued.
pub spec fn Timeline.track_to_skip(self, first_changeable: Int) -> Int {
  index = @slots.find_where(slot => slot.end > first_changeable and not slot.is_cut)
    else return @next_number

  @slots[index].number
}

// Whether a track is still in the queue, no skip has passed it, and none of it is too soon to
// change.
pub spec fn Timeline.can_remove(self, number: Int, first_changeable: Int) -> Bool {
  @holds(number)
    and number >= @track_to_skip(first_changeable)
    and every time: Int { time >= first_changeable or @voice_at(number, time) is none }
}

// --- What every command needs, and leaves true ---

// What holds from the first frame that can be changed. Further back there may be gaps.
pub spec fn Timeline.is_ready(self, first_changeable: Int) -> Bool {
  @has_no_gaps(first_changeable)
    and @skips_are_prompt(first_changeable)
    and @skips_are_in_order(first_changeable)
    and @mixes_are_in_order(first_changeable)
}

spec fn Timeline.has_no_gaps(self, first_changeable: Int) -> Bool {
  every time in first_changeable..@end() { @has_turn_at(time) }
}

// No skip that's waiting has a beat before its own.
spec fn Timeline.skips_are_prompt(self, first_changeable: Int) -> Bool {
  every slot in @slots {
    every time in max(first_changeable, slot.start)..slot.end {
      not (slot.is_cut and slot.track.is_beat(slot.position(time)))
    }
  }
}

// The tracks that have been skipped come before those that still can be.
spec fn Timeline.skips_are_in_order(self, first_changeable: Int) -> Bool {
  every j in 0..@slots.size {
    every i in 0..j {
      if @slots[j].is_cut { @slots[i].is_cut or @slots[i].end <= first_changeable }
    }
  }
}

// Any track that's still to be skipped or queued starts no sooner than the last mix.
spec fn Timeline.mixes_are_in_order(self, first_changeable: Int) -> Bool {
  @last_mix <= max(@end(), first_changeable) and every slot in @slots {
    slot.is_cut or slot.end <= first_changeable or slot.end > @last_mix
  }
}
