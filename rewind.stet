// A deep playback buffer that answers commands at once, by remaking sound that hasn't played yet.
//
// Queue tracks on a Player, call `fill` whenever there's time, and let the speaker call `play`.
// Times and lengths count frames, and time 0 is the first frame that the speaker plays.

pub module

// A panic would silence the class.
must only panic explicitly

import ./glide { Glide }
import ./render { redo, render }
import ./ring { Ring }
import ./sound { blend_is_near, is_mixed }
import ./timeline {
  Cut, Timeline, first_beat_is_near, heard_in_full, shares_fit, silent_without_tracks,
}
import ./track

part claims/fades_and_glides

pub type BadTrack = track.BadTrack
pub type Frame = sound.Frame
pub type Origin = timeline.Origin
pub type SampleRate = sound.SampleRate
pub type Stretch = timeline.Stretch
pub type Track = track.Track
pub type Totals = timeline.Totals
pub type Voice = timeline.Voice
pub type Volume = sound.Volume

pub const silence: Frame = sound.silence

pub type Depth = Size where it >= 1
pub type Fade = Int where 0 <= it <= sound.max_fade

pub data Settings {
  sample_rate: SampleRate,
  depth: Depth,  // The frames that the ring holds, which is the longest stall that it can hide.
  margin: Size,  // The frames just ahead of the speaker that are never rewritten.
  fade: Fade = 0,  // The frames that a whole fade or glide takes. 0 acts as 1, which is a cut.
  match_beats: Bool = false,  // Whether a track that starts a mix enters at its first beat.
}

// What a command did.
pub data Report {
  time: Int,          // The first frame that's played with the command in effect.
  delay_frames: Int,  // The frames that the speaker plays before that one.
  delay: Duration,    // The same, rounded down to a microsecond.
  redone: Int,        // The buffered frames that were rendered again.
}

// The player doesn't resample, and such a track would play at the wrong pitch and tempo.
pub data WrongSampleRate { track: SampleRate, player: SampleRate }

WrongSampleRate is Shown {
  fn text(self) -> Text {
    "the track is at {@track} Hz, but the player is at {@player} Hz"
  }
}

// Every track has been skipped already, or ends before the sound can be changed.
pub data NothingToSkip {}

NothingToSkip is Shown {
  fn text(self) -> Text { "there's no track left to skip" }
}

// No track has the number, or it has been skipped or removed, or it starts before the sound can be
// changed.
pub data NotRemovable { track_number: Int }

NotRemovable is Shown {
  fn text(self) -> Text {
    "track {@track_number} isn't in the queue, or it's too late to remove it"
  }
}

pub type Player {
  pub readonly sample_rate: SampleRate,
  pub readonly volume: Volume = 100,  // The latest to be set, which a glide may not have reached.
  glide: Glide,
  ring: Ring,
  timeline: Timeline,

  // The last frame at which the music starts from nothing, so that the volume may step there. It's
  // time 0 until a track is queued into silence.
  fresh_start: Size,
}
  // Beyond the margin, the ring never holds sound that a command has made stale.
  claim every time in @ring.first_changeable()..@ring.written {
    @ring.frame_at(time) == @planned_at(time)
  }

  // The margin may have an earlier volume, but it too comes from where the timeline says.
  claim every time in @ring.played..@ring.written {
    any level in 0..=100 * @steps() {
      @ring.frame_at(time) == @timeline.frame_at(time).at_level(level, @steps())
    }
  }

  claim @timeline.is_ready(@ring.first_changeable())
  claim @glide.steps == @timeline.steps
  claim @glide.target == @volume and @glide.start <= @ring.first_changeable()

  // The volume moves by 100 / steps() points a frame until it's at the latest value, and stays
  // there.
  claim every time: Int {
    if time >= @first_changeable() {
      @level_at(time) == step_toward(@level_at(time - 1), @volume * @steps())
    }
  }

  // Nothing glides into the first frame, or into a track that was queued into silence. No track
  // plays on there either, so the volume is free to step.
  claim @fresh_start <= @first_changeable()
  claim if @is_at_fresh_start() { @level_at(@fresh_start - 1) == @volume * @steps() }
  claim not (@is_at_fresh_start() and @plays_on_at(@fresh_start))
  claim every pub method except [enqueue] { @fresh_start == old @fresh_start }

  // Each track counts two seconds in frames just as the player does.
  claim @timeline.is_all_at(@sample_rate)

  // No call rewrites the margin, moves it or throws away buffered sound.
  claim every pub method {
    @ring.margin == old @ring.margin
      and @ring.written >= old @ring.written
      and every time in @ring.played..min(old @ring.played + old @ring.margin, old @ring.written) {
        @ring.frame_at(time) == (old @ring).frame_at(time)
      }
  }

  // Whichever call ends a silence, the music is at the latest volume from its first frame.
  claim every pub method {
    if (old self).is_in_silence() and not @is_in_silence() { @is_at_latest_volume() }
  }

  // If a track plays on across the margin's edge, no call makes its volume jump there.
  claim every pub method {
    first_changeable = (old self).first_changeable()
    if @plays_on_at(first_changeable) {
      (old self).plays_on_at(first_changeable)
        and @level_at(first_changeable - 1) == (old self).level_at(first_changeable - 1)
    }
  }

  // The settings never change, so a delay is always worked out at the rate that the caller gave.
  claim every pub method {
    @sample_rate == old @sample_rate
      and @ring.depth() == (old @ring).depth()
      and @timeline.has_settings_of(old @timeline)
  }

  // Only a skip puts the track to skip ahead of the one that's due, and no call takes a skip back.
  claim every pub method except [skip, remove] {
    @track_to_skip() == max((old self).track_to_skip(), @track_due())
  }

  // Only a removal loses a track that's still to come.
  claim every pub method except [remove] {
    every number in @track_due()..(old self).queued_count() {
      @holds(number) == (old self).holds(number)
    }
  }

  // A track that has gone never comes back, and no other is given its number.
  claim every pub method {
    @queued_count() >= (old self).queued_count() and every number: Int {
      if @holds(number) {
        (old self).holds(number) or number >= (old self).queued_count()
      }
    }
  }

pub fn Player.new(settings: Settings) -> Player {
  claim result.now() == 0 and result.buffered() == 0 and result.remaining() == 0
  claim result.queued_count() == 0 and result.track_to_skip() == 0
  claim result.sample_rate == settings.sample_rate and result.volume == 100
  claim result.ring.depth() == settings.depth and result.ring.margin == settings.margin
  claim result.steps() == max(settings.fade, 1)
    and result.timeline.match_beats == settings.match_beats
  claim result.last_mix() == -result.steps() and result.level_at(0) == 100 * result.steps()
  claim never panics

  steps = max(settings.fade, 1)
  Player {
    sample_rate: settings.sample_rate,
    glide: Glide.at_rest(steps, 100),
    ring: Ring.new(settings.depth, settings.margin),
    timeline: Timeline(steps, settings.match_beats),
    fresh_start: 0,
  }
}

// The time of the next frame that the speaker plays.
pub fn Player.now(self) -> Int { @ring.played }

// How many frames the speaker can play before it needs another fill.
pub fn Player.buffered(self) -> Int {
  claim result == @ring.written - @ring.played

  @ring.buffered()
}

// How many frames the speaker can play before the music runs out, counting any that's fading out.
pub fn Player.remaining(self) -> Int {
  // The music lasts that long with no gap beyond the margin, and there's none afterward.
  claim result >= 0 and every time: Int {
    if time >= @first_changeable() { @has_sound_at(time) == (time < @now() + result) }
  }

  claim every time: Int { time < @now() + result or not @has_sound_at(time) }

  // It ends on the last frame of music, so it's 0 as soon as there's none left to hear.
  claim result == 0 or @has_sound_at(@now() + result - 1)

  max(@timeline.sound_end() - @now(), 0)
}

// Says where the buffered music came from, in queue order. Stretches overlap in a mix.
pub fn Player.stretches(self) -> List<Stretch> {
  claim @timeline.is_listed_by(result, @ring.played, @ring.written)

  @timeline.stretches(@now(), @ring.written)
}

// Renders until the ring is full, with silence after the last track, and returns how many frames
// it added. It also lets go of the tracks that have been played, or have faded.
pub fn Player.fill(edit self) -> ignorable Int {
  claim @now() == (old self).now() and @buffered() == (old @ring).depth()
  claim result == @buffered() - (old self).buffered() and result == @rendered_since(old self)
  claim @keeps_the_plan_of(old self) and @timeline.holds_nothing_ended_by(@now())
  claim terminates
  claim never allocates

  // A silence lasts until a track is queued, so a fill can't end one.
  prove if @is_in_silence() {
    every time: Int { time < @first_changeable() or not @has_sound_at(time) }
  }

  @timeline.forget_before(@now())
  render(edit @ring, @timeline, @glide, @ring.written, @ring.limit())
}

// The speaker plays the next out.size frames into `out`. Returns how many were missing because a
// stall outlasted the buffer. Those are silent, and the music goes on without them.
pub fn Player.play(edit self, edit out: [Frame]) -> Int {
  spec before = old self

  claim @now() == before.now() + out.size and result == max(out.size - before.buffered(), 0)
  claim every i in 0..out.size {
    out[i] == if i < before.buffered() { before.sound_at(before.now() + i) } else { silence }
  }

  claim @keeps_the_plan_of(before) and @rendered_since(before) == 0
  claim terminates
  claim never allocates
  claim never frees

  @ring.play(edit out)
}

// Adds a track to the end of the queue. The report says when it starts, unless a later skip or
// removal brings that forward. It doesn't wait for tracks that are fading out. If it's queued into
// silence, it starts at the latest volume.
pub fn Player.enqueue(edit self, take next: Track) -> ignorable Report fails WrongSampleRate {
  spec before = old self

  claim fails == ((old next).sample_rate != @sample_rate)
  claim if fails { identical(self, before) }

  // It starts as soon as it's no other track's turn, and takes nothing from those that fade out.
  claim if succeeds {
    result.time >= before.first_changeable()
      and before.origin_at(result.time) is none
      and (every time in before.first_changeable()..result.time {
        before.origin_at(time) is not none
      })
      and @obeys(result, before)
      and @last_mix() == before.last_mix()
      and @timeline.keeps_tracks_before(before.queued_count(), before.timeline)
  }

  // A glide carries on into it, unless it's queued into silence.
  claim @volume == before.volume and (before.is_in_silence() or identical(@glide, before.glide))
  claim if succeeds {
    @fresh_start
      == if before.is_in_silence() { before.first_changeable() } else { before.fresh_start }
  }

  claim if succeeds { @redid_just_the_affected(result, before) }

  // The track takes the next number, and brings its own frames and beats.
  claim if succeeds {
    entry = @entry_of(old next, result.time)
    end = result.time + (old next).frames.size - entry
    @queued_count() == before.queued_count() + 1
      and @now() + @remaining() == max(end, before.now() + before.remaining())
      and @origin_at(end) is none
      and every time in result.time..end {
        @origin_at(time) is some(origin)
          and origin.number == before.queued_count()
          and identical(origin.track, old next)
          and origin.position == entry + time - result.time
          and @is_beat(time) == (old next).is_beat(origin.position)
      }
  }

  claim terminates

  if next.sample_rate != @sample_rate {
    fail WrongSampleRate { track: next.sample_rate, player: @sample_rate }
  }

  first_changeable = @ring.first_changeable()
  if @timeline.is_silent_at(first_changeable) {
    @glide = Glide.at_rest(@glide.steps, @volume)
    @fresh_start = first_changeable
  }

  start = @timeline.append(next, first_changeable)
  prove every t in @timeline.sound_end()..@ring.written { @timeline.frame_at(t) == silence } by {
    silent_without_tracks(@timeline, t)
  }

  @report(start, redo(edit @ring, @timeline, @glide, start, @timeline.end()))
}

// Glides to a volume, from the first frame that can still be changed. If that begins by retracing
// a glide that's under way, the report gives the frame at which the two part. The change is made at
// once if that first frame is time 0, if it's silent, or if a track was queued into silence there.
pub fn Player.set_volume(edit self, volume: Volume) -> ignorable Report {
  spec before = old self

  claim @obeys(result, before) and @redid_just_the_affected(result, before)
  claim @volume == volume and identical(@timeline, before.timeline)
  claim if volume == before.volume {
    result.time == before.first_changeable() and identical(self, before)
  } else if before.is_at_fresh_start() or before.is_in_silence() {
    result.time == before.first_changeable()
      and @level_at(before.first_changeable() - 1) == volume * @steps()
  } else {
    result.time >= before.first_changeable()
      and @level_at(result.time) != before.level_at(result.time)
      and every time in before.first_changeable() - 1..result.time {
        @level_at(time) == before.level_at(time)
      }
  }

  claim terminates
  claim never allocates

  first_changeable = @ring.first_changeable()
  if volume == @volume { return @report(first_changeable, 0) }

  (next, time) = if @can_step_volume() {
    (Glide.at_rest(@glide.steps, volume), first_changeable)
  } else {
    gliding = @glide.toward(volume, first_changeable)
    (gliding, gliding.parts_from(@glide))
  }

  end = @timeline.sound_end()
  prove every t in first_changeable..end { (next.level_at(t) == @glide.level_at(t)) == (t < time) }

  prove every t in end..@ring.written { @timeline.frame_at(t) == silence } by {
    silent_without_tracks(@timeline, t)
  }

  @volume = volume
  @glide = next
  @report(time, redo(edit @ring, @timeline, @glide, time, end))
}

// Moves to the next track on the first beat that can still be changed, or to silence if there's no
// next track. If that beat is more than two seconds beyond the margin, it doesn't wait for it. Each
// call skips one more track, even if the last skip hasn't been heard yet. A track that's ended
// partway through fades out from that beat, while the rest of the queue fades in.
pub fn Player.skip(edit self) -> ignorable Report fails NothingToSkip {
  spec before = old self

  claim succeeds == before.timeline.has_track_to_skip(before.first_changeable())
  claim if fails { identical(self, before) }
  claim if succeeds {
    before.timeline.is_first_beat(result.time, before.first_changeable())
      and @obeys(result, before)
      and identical(@glide, before.glide)
  }

  // However the beats are marked, the instructor isn't kept waiting.
  claim if succeeds { result.delay_frames <= @ring.margin + 2 * @sample_rate }

  claim if succeeds { @lacks_rest_of_track(result.time, before) }
  claim if succeeds { @redid_just_the_affected(result, before) }
  claim @queued_count() == before.queued_count()

  // It ends exactly one track, even where that removes no frames, and the next skip ends the next.
  claim succeeds == (before.track_to_skip() < before.queued_count())
  claim if succeeds {
    @timeline.has_passed(before.track_to_skip(), result.time, before.timeline)
      and @track_to_skip() == before.track_after(before.track_to_skip())
  }

  claim every number: Int { @track_after(number) == before.track_after(number) }

  // That track fades out if the skip lands partway through it, and earlier ones carry on fading.
  claim if succeeds {
    @timeline.fades_out(before.track_to_skip(), result.time, before.timeline)
      and @timeline.keeps_tracks_before(before.track_to_skip(), before.timeline)
  }

  claim terminates
  claim never allocates

  old_end = @timeline.end()
  Cut { time, distance } = @timeline.skip(@ring.first_changeable()) else fail NothingToSkip {}
  proof first_beat_is_near(before.timeline, time, before.first_changeable(), @sample_rate)

  // If the beat is the track's own end, it ends when it would have anyway.
  if distance == 0 { return @report(time, 0) }
  @report(time, redo(edit @ring, @timeline, @glide, time, old_end))
}

// Takes a track out of the queue, given its number as the stretches show it. The next one starts
// where it would have, which is the time that's reported. It's too late once the track's first
// frame is inside the safety margin.
pub fn Player.remove(edit self, track_number: Int) -> ignorable Report fails NotRemovable {
  spec before = old self

  claim succeeds == before.timeline.can_remove(track_number, before.first_changeable())
  claim if fails { identical(self, before) }
  claim if succeeds {
    @timeline.lacks_track(track_number, result.time, before.timeline)
  }

  claim if succeeds {
    @obeys(result, before) and @redid_just_the_affected(result, before)
  }

  // None of the track has been heard, and none of it is left to be.
  claim if succeeds {
    every time: Int {
      @voice_at(track_number, time) is none
        and (time >= before.first_changeable() or before.voice_at(track_number, time) is none)
    }
  }

  // It makes no mix, and leaves the glide and the skips as they are.
  claim @last_mix() == before.last_mix() and identical(@glide, before.glide)
  claim @queued_count() == before.queued_count()
  claim if succeeds {
    to_skip = before.track_to_skip()
    @track_to_skip() == if to_skip == track_number { before.track_after(to_skip) } else { to_skip }
  }

  claim terminates
  claim never allocates

  old_end = @timeline.end()
  start = @timeline.remove(track_number, @ring.first_changeable())
    else fail NotRemovable { track_number }
  @report(start, redo(edit @ring, @timeline, @glide, start, old_end))
}

// A step can't click if there's no sound for it to interrupt.
fn Player.can_step_volume(self) -> Bool {
  first_changeable = @ring.first_changeable()
  first_changeable == @fresh_start or @timeline.is_silent_at(first_changeable)
}

fn Player.report(self, time: Int, redone: Int) -> Report {
  proved require time >= @now()

  delay_frames = time - @now()
  delay = duration_of(delay_frames, @sample_rate) else panic("a delay is under 36,000 years")
  Report { time, delay_frames, delay, redone }
}

fn duration_of(frames: Int, sample_rate: SampleRate) -> Duration? {
  claim if result is some(length) { is_length_of(length, frames, sample_rate) }

  // Only a length of more than 36,000 years and a glide is refused.
  claim if 0 <= frames <= 36_000 * 365 * 24 * 3600 * sample_rate + sound.max_fade {
    result is not none
  }

  Duration.checked_from_micros(try frames.mul_div(1_000_000, sample_rate, :floor))
}

// The claims above are written in terms of these definitions, which are never compiled.

// What the speaker will play at a time, if there's no further command and no dropout.
pub spec fn Player.sound_at(self, time: Int) -> Frame {
  if time < @ring.written { @ring.frame_at(time) } else { @planned_at(time) }
}

// What would be rendered for a time now.
pub spec fn Player.planned_at(self, time: Int) -> Frame { @glide.scaled(@source_at(time), time) }

// The length of a fade, which is 1 if the setting is 0.
pub spec fn Player.steps(self) -> Int { @glide.steps }

// The volume times steps(), for a time from just before the first frame that can be changed.
pub spec fn Player.level_at(self, time: Int) -> Int { @glide.level_at(time) }

pub spec fn Player.depth(self) -> Int { @ring.depth() }

// How many tracks have ever been queued, which is the number that the next one gets.
pub spec fn Player.queued_count(self) -> Int { @timeline.next_number }

// The track whose turn it is at a time, and its position, which settle whether that's a beat.
pub spec fn Player.origin_at(self, time: Int) -> Origin? { @timeline.origin_at(time) }

pub spec fn Player.is_beat(self, time: Int) -> Bool { @timeline.is_beat(time) }

// A track's position and share at a time, if it sounds then. A whole share is steps().
pub spec fn Player.voice_at(self, number: Int, time: Int) -> Voice? {
  @timeline.voice_at(number, time)
}

pub spec fn Player.share_of(self, number: Int, time: Int) -> Int {
  @timeline.share_of(number, time)
}

pub spec fn Player.has_sound_at(self, time: Int) -> Bool { @timeline.has_sound_at(time) }

// Whether one track sounds both at a time and in the frame before it.
pub spec fn Player.plays_on_at(self, time: Int) -> Bool { @timeline.plays_on_at(time) }

pub spec fn Player.totals_at(self, time: Int) -> Totals { @timeline.totals_at(time) }

// When the latest mix begins. Before the first, it's a whole fade before time 0.
pub spec fn Player.last_mix(self) -> Int { @timeline.last_mix }

// The position at which a track enters, if it starts at a time.
pub spec fn Player.entry_of(self, queued: Track, time: Int) -> Int {
  @timeline.entry_of(queued, time)
}

// The mix of the tracks that sound at a time, at full volume.
pub spec fn Player.source_at(self, time: Int) -> Frame { @timeline.frame_at(time) }

pub spec fn Player.first_changeable(self) -> Int { min(@ring.played + @ring.margin, @ring.written) }

// Whether no track sounds at the first frame that can be changed, not even one that's fading out.
pub spec fn Player.is_in_silence(self) -> Bool { not @has_sound_at(@first_changeable()) }

// Whether the first frame that can be changed is time 0, or a track was queued into silence there.
pub spec fn Player.is_at_fresh_start(self) -> Bool { @first_changeable() == @fresh_start }

// Whether every frame that can be changed is at the latest volume, with no glide left to run.
pub spec fn Player.is_at_latest_volume(self) -> Bool {
  every time: Int {
    time < @first_changeable() or @level_at(time) == @volume * @steps()
  }
}

// The number of the track at the first frame that can be changed, or queued_count() if there's
// none.
pub spec fn Player.track_due(self) -> Int { @timeline.track_at(@first_changeable()) }

// The number of the track that a skip would end, or queued_count() if there's none.
pub spec fn Player.track_to_skip(self) -> Int { @timeline.track_to_skip(@first_changeable()) }

// Whether a track has been queued, and hasn't been removed, or let go of by a fill.
pub spec fn Player.holds(self, number: Int) -> Bool { @timeline.holds(number) }

// The next number that's held after one, or queued_count() if there's none.
pub spec fn Player.track_after(self, number: Int) -> Int { @timeline.track_after(number) }

// Whether a time has the same sound as before, from the same places in the same tracks.
pub spec fn Player.is_unchanged_at(self, time: Int, before: Player) -> Bool {
  @sound_at(time) == before.sound_at(time) and @timeline.is_same_at(time, before.timeline)
}

// Whether all that's still to be played is as it was before.
pub spec fn Player.keeps_the_plan_of(self, before: Player) -> Bool {
  identical(@glide, before.glide)
    and @last_mix() == before.last_mix()
    and @queued_count() == before.queued_count()
    and max(@timeline.end(), @ring.played) == max(before.timeline.end(), @ring.played)
    and every time: Int { time < @ring.played or @is_unchanged_at(time, before) }
}

// Whether a command took effect just when its report says. The sound before then is as it was, and
// from then on it's what the new plan would have rendered in the first place. No frame of the
// ring has changed but those that were reported as redone.
pub spec fn Player.obeys(self, report: Report, before: Player) -> Bool {
  @ring.played == before.ring.played
    and @ring.written == before.ring.written
    and report.time == @ring.played + report.delay_frames
    and is_length_of(report.delay, report.delay_frames, @sample_rate)
    and (every time in @ring.played..report.time { @is_unchanged_at(time, before) })
    and (every time in @ring.played..before.ring.written {
      report.time <= time < report.time + report.redone
        or @ring.frame_at(time) == before.ring.frame_at(time)
    })
    and every time: Int {
      if time >= report.time { @sound_at(time) == @planned_at(time) }
    }
}

// A level one frame later, on its way to another.
pub spec fn step_toward(level: Int, goal: Int) -> Int { max(level - 100, min(goal, level + 100)) }

// Whether a Duration is how long some frames take to play, rounded down to a microsecond.
pub spec fn is_length_of(length: Duration, frames: Int, sample_rate: Int) -> Bool {
  length.micros() * sample_rate <= frames * 1_000_000 < (length.micros() + 1) * sample_rate
}

// How many frames have been written to the ring, counting any that came out as they were.
pub spec fn Player.rendered_since(self, before: Player) -> Int {
  @ring.work.frames - before.ring.work.frames
}

// Whether a command that has taken effect by a time changed its source position, a track's share,
// or the volume while a track sounds.
pub spec fn Player.is_affected_at(self, time: Int, before: Player) -> Bool {
  @timeline.has_moved_at(time, before.timeline)
    or (any number: Int { @share_of(number, time) != before.share_of(number, time) })
    or (@has_sound_at(time) and @level_at(time) != before.level_at(time))
}

// Whether the frames that a command reports as redone are exactly the buffered ones that it
// affected, and it rendered no more than those.
pub spec fn Player.redid_just_the_affected(self, report: Report, before: Player) -> Bool {
  report.redone == @rendered_since(before)
    and 0 <= report.redone <= max(before.ring.written - report.time, 0)
    and every time in report.time..before.ring.written {
      (time < report.time + report.redone) == @is_affected_at(time, before)
    }
}

// Whether the queue from a time on is what it was before, without the rest of one track and what
// the next one leaves out as it enters.
pub spec fn Player.lacks_rest_of_track(self, from: Int, before: Player) -> Bool {
  distance = before.timeline.end() - @timeline.end()
  before.timeline.is_rest_of_track(from, from + distance - @timeline.position_at(from))
    and every time: Int {
      if time >= from {
        identical(@origin_at(time), before.origin_at(time + distance))
      }
    }
}
