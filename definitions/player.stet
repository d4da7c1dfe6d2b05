// The terms in which the player's claims are written. They're never compiled. An importer's own
// claims may use them too, so renaming one could break a program.
part of rewind

// --- The buffer ---

pub spec fn Player.depth(self) -> Int { @ring.depth() }

pub spec fn Player.first_changeable(self) -> Int { min(@ring.played + @ring.margin, @ring.written) }

// What the speaker will play at a time, if there's no further command and no dropout.
pub spec fn Player.sound_at(self, time: Int) -> Frame {
  if time < @ring.written { @ring.frame_at(time) } else { @planned_at(time) }
}

// What would be rendered for a time now.
pub spec fn Player.planned_at(self, time: Int) -> Frame { @glide.scaled(@source_at(time), time) }

// --- The queue ---

// How many tracks have ever been queued, which is the number that the next one gets.
pub spec fn Player.queued_count(self) -> Int { @timeline.next_number }

// Whether a track has been queued, and hasn't been removed, or let go of by a fill.
pub spec fn Player.holds(self, number: Int) -> Bool { @timeline.holds(number) }

// The next number that's held after one, or queued_count() if there's none.
pub spec fn Player.track_after(self, number: Int) -> Int { @timeline.track_after(number) }

// The number of the track at the first frame that can be changed, or queued_count() if there's
// none.
pub spec fn Player.track_due(self) -> Int { @timeline.track_at(@first_changeable()) }

// The number of the track that a skip would end, or queued_count() if there's none.
pub spec fn Player.track_to_skip(self) -> Int { @timeline.track_to_skip(@first_changeable()) }

// The track whose turn it is at a time, and its position, which settle whether that's a beat.
pub spec fn Player.origin_at(self, time: Int) -> Origin? { @timeline.origin_at(time) }

pub spec fn Player.is_beat(self, time: Int) -> Bool { @timeline.is_beat(time) }

// The position at which a track enters, if it starts at a time.
pub spec fn Player.entry_of(self, queued: Track, time: Int) -> Int {
  @timeline.entry_of(queued, time)
}

// --- The mix ---

// The length of a fade, which is 1 if the setting is 0.
pub spec fn Player.steps(self) -> Int { @glide.steps }

// When the latest mix begins. Before the first, it's a whole fade before time 0.
pub spec fn Player.last_mix(self) -> Int { @timeline.last_mix }

// A track's position and share at a time, if it sounds then. A whole share is steps().
pub spec fn Player.voice_at(self, number: Int, time: Int) -> Voice? {
  @timeline.voice_at(number, time)
}

pub spec fn Player.share_of(self, number: Int, time: Int) -> Int {
  @timeline.share_of(number, time)
}

pub spec fn Player.has_sound_at(self, time: Int) -> Bool { @timeline.has_sound_at(time) }

// Whether one track sounds both at a time and in the frame before it.
pub spec fn Player.plays_on_at(self, time: Int) -> Bool { @timeline.plays_on_at(time) }

pub spec fn Player.totals_at(self, time: Int) -> Totals { @timeline.totals_at(time) }

// The mix of the tracks that sound at a time, at full volume.
pub spec fn Player.source_at(self, time: Int) -> Frame { @timeline.frame_at(time) }

// --- The volume ---

// The volume times steps(), for a time from just before the first frame that can be changed.
pub spec fn Player.level_at(self, time: Int) -> Int { @glide.level_at(time) }

// A level one frame later, on its way to another.
pub spec fn step_toward(level: Int, goal: Int) -> Int { max(level - 100, min(goal, level + 100)) }

// Whether every frame that can be changed is at the latest volume, with no glide left to run.
pub spec fn Player.is_at_latest_volume(self) -> Bool {
  every time: Int {
    time < @first_changeable() or @level_at(time) == @volume * @steps()
  }
}

// Whether no track sounds at the first frame that can be changed, not even one that's fading out.
pub spec fn Player.is_in_silence(self) -> Bool { not @has_sound_at(@first_changeable()) }

// Whether the first frame that can be changed is time 0, or a track was queued into silence there.
pub spec fn Player.is_at_fresh_start(self) -> Bool { @first_changeable() == @fresh_start }

// --- What a call did ---

// Whether a time has the same sound as before, from the same places in the same tracks.
pub spec fn Player.is_unchanged_at(self, time: Int, before: Player) -> Bool {
  @sound_at(time) == before.sound_at(time) and @timeline.is_same_at(time, before.timeline)
}

// Whether all that's still to be played is as it was before.
pub spec fn Player.keeps_the_plan_of(self, before: Player) -> Bool {
  identical(@glide, before.glide)
    and @last_mix() == before.last_mix()
    and @queued_count() == before.queued_count()
    and max(@timeline.end(), @ring.played) == max(before.timeline.end(), @ring.played)
    and every time: Int { time < @ring.played or @is_unchanged_at(time, before) }
}

// Whether a command took effect just when its report says. The sound before then is as it was, and
// from then on it's what the new plan would have rendered in the first place. No frame of the
// ring has changed but those that were reported as redone.
pub spec fn Player.obeys(self, report: Report, before: Player) -> Bool {
  @ring.played == before.ring.played
    and @ring.written == before.ring.written
    and report.time == @ring.played + report.delay_frames
    and is_length_of(report.delay, report.delay_frames, @sample_rate)
    and (every time in @ring.played..report.time { @is_unchanged_at(time, before) })
    and (every time in @ring.played..before.ring.written {
      report.time <= time < report.time + report.redone
        or @ring.frame_at(time) == before.ring.frame_at(time)
    })
    and every time: Int {
      if time >= report.time { @sound_at(time) == @planned_at(time) }
    }
}

// Whether a Duration is how long some frames take to play, rounded down to a microsecond.
pub spec fn is_length_of(length: Duration, frames: Int, sample_rate: Int) -> Bool {
  length.micros() * sample_rate <= frames * 1_000_000 < (length.micros() + 1) * sample_rate
}

// How many frames have been written to the ring, counting any that came out as they were.
pub spec fn Player.rendered_since(self, before: Player) -> Int {
  @ring.work.frames - before.ring.work.frames
}

// Whether a command that has taken effect by a time changed its source position, a track's share,
// or the volume while a track sounds.
pub spec fn Player.is_affected_at(self, time: Int, before: Player) -> Bool {
  @timeline.has_moved_at(time, before.timeline)
    or (any number: Int { @share_of(number, time) != before.share_of(number, time) })
    or (@has_sound_at(time) and @level_at(time) != before.level_at(time))
}

// Whether the frames that a command reports as redone are exactly the buffered ones that it
// affected, and it rendered no more than those.
pub spec fn Player.redid_just_the_affected(self, report: Report, before: Player) -> Bool {
  report.redone == @rendered_since(before)
    and 0 <= report.redone <= max(before.ring.written - report.time, 0)
    and every time in report.time..before.ring.written {
      (time < report.time + report.redone) == @is_affected_at(time, before)
    }
}

// Whether the queue from a time on is what it was before, without the rest of one track and what
// the next one leaves out as it enters.
pub spec fn Player.lacks_rest_of_track(self, from: Int, before: Player) -> Bool {
  distance = before.timeline.end() - @timeline.end()
  before.timeline.is_rest_of_track(from, from + distance - @timeline.position_at(from))
    and every time: Int {
      if time >= from {
        identical(@origin_at(time), before.origin_at(time + distance))
      }
    }
}
