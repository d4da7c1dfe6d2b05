// The terms in which claims compare a timeline with what it was before an edit. They're never
// compiled.
part of timeline

// --- Any edit ---

pub spec fn Timeline.has_settings_of(self, before: Timeline) -> Bool {
  @steps == before.steps and @match_beats == before.match_beats
}

// Whether a time has the same tracks as before, at the same positions and shares.
pub spec fn Timeline.is_same_at(self, time: Int, before: Timeline) -> Bool {
  @frame_at(time) == before.frame_at(time)
    and identical(@origin_at(time), before.origin_at(time))
    and @has_sound_at(time) == before.has_sound_at(time)
    and every number: Int {
      identical(@voice_at(number, time), before.voice_at(number, time))
    }
}

// Whether a time has another place in the queue than it had before.
pub spec fn Timeline.has_moved_at(self, time: Int, before: Timeline) -> Bool {
  match (@origin_at(time), before.origin_at(time)) {
    (none, none) => false
    (some(now), some(was)) => now.number != was.number or now.position != was.position
    else => true
  }
}

// Whether the tracks that were queued before a certain one sound just as they did.
pub spec fn Timeline.keeps_tracks_before(self, number: Int, before: Timeline) -> Bool {
  every other: Int {
    every time: Int {
      other >= number or identical(@voice_at(other, time), before.voice_at(other, time))
    }
  }
}

// Whether no track plays on into a time, if none did before. The player may have let the volume
// step at such a break, and that would click if an edit then made a track play across it.
pub spec fn Timeline.keeps_the_break_at(self, time: Int, before: Timeline) -> Bool {
  before.plays_on_at(time) or not @plays_on_at(time)
}

// --- A skip ---

// Whether the queue moves on from one track at a time. What has been taken out was all that
// track's, apart from a matched lead-in. The one after it starts there, unless it was the last.
pub spec fn Timeline.has_passed(self, number: Int, time: Int, before: Timeline) -> Bool {
  (every t in time..time + before.end() - @end() - @position_at(time) {
    before.track_at(t) == number
  })
    and @track_at(time) == before.track_after(number)
    and if @origin_at(time) is some(origin) { origin.position == @entry_of(origin.track, time) }
}

// Whether a skip that ended a track's turn at a time treated it as it should. If that was partway
// through, a mix begins, and the track plays on and loses a step each frame. Otherwise it's silent.
pub spec fn Timeline.fades_out(self, number: Int, time: Int, before: Timeline) -> Bool {
  is_mix = before.track_at(time - 1) == number and before.track_at(time) == number
  last_share = before.share_of(number, time - 1)
  @last_mix == (if is_mix { time } else { before.last_mix }) and every t: Int {
    share = last_share - (t - time + 1)
    if t < time {
      true
    } else if is_mix and share > 0 and before.voice_at(number, t) is some(voice) {
      identical(@voice_at(number, t), some(Voice { ..voice, share }))
    } else {
      @voice_at(number, t) is none
    }
  }
}

// --- A removal ---

// Whether the queue is what it was before, without one track whose turn began at a time. The next
// one enters there, and the rest follow as they did.
pub spec fn Timeline.lacks_track(self, number: Int, start: Int, before: Timeline) -> Bool {
  Origin { track, position, .. } = before.origin_at(start) else return false
  distance = track.frames.size - position + @position_at(start)
  before.track_at(start) == number
    and before.track_at(start - 1) != number
    and (every other: Int { @holds(other) == (before.holds(other) and other != number) })
    and @keeps_tracks_before(number, before)
    and @track_at(start) == before.track_after(number)
    and (if @origin_at(start) is some(next) { next.position == @entry_of(next.track, start) })
    and every time: Int {
      identical(
        @origin_at(time),
        before.origin_at(if time < start { time } else { time + distance }),
      )
    }
}

// --- Letting go of old tracks ---

// Whether tracks have at most been let go of, and nobody could tell from a time on.
pub spec fn Timeline.is_same_from(self, from: Int, before: Timeline) -> Bool {
  @differs_only_in_slots(before)
    and @has_lost_only_past_turns(from, before)
    and @sounds_the_same_from(from, before)
    and @meets_commands_the_same_from(from, before)
}

spec fn Timeline.differs_only_in_slots(self, before: Timeline) -> Bool {
  @has_settings_of(before) and @last_mix == before.last_mix and @next_number == before.next_number
}

// Whether it has gained no track, and has kept each one whose turn ends after a time.
spec fn Timeline.has_lost_only_past_turns(self, from: Int, before: Timeline) -> Bool {
  (every number: Int { before.holds(number) or not @holds(number) })
    and (every rate: Int {
      if before.is_all_at(rate) { @is_all_at(rate) }
    })
    and every number: Int {
      @has_turn_after(number, from) == before.has_turn_after(number, from)
    }
}

spec fn Timeline.sounds_the_same_from(self, from: Int, before: Timeline) -> Bool {
  (every time: Int { time < from or @is_same_at(time, before) })
    and every time: Int { @keeps_the_break_at(time, before) }
}

// Whether a later command would queue a track in the same place, or skip the same track.
spec fn Timeline.meets_commands_the_same_from(self, from: Int, before: Timeline) -> Bool {
  max(@end(), from) == max(before.end(), from)
    and (every time: Int {
      if time >= from and before.is_ready(time) { @is_ready(time) }
    })
    and every time: Int {
      time < from or @track_to_skip(time) == before.track_to_skip(time)
    }
}
