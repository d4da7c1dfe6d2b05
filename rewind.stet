// A deep playback buffer that answers commands at once, by remaking sound that hasn't played yet.
//
// Queue tracks on a Player, call `fill` whenever there's time, and let the speaker call `play`.
// Times and lengths count frames, and time 0 is the first frame that the speaker plays. The
// terms that the claims use are in definitions/player.stet.

pub module

// A panic would silence the class.
must only panic explicitly

import ./glide { Glide }
import ./render { redo, render }
import ./ring { Ring }
import ./sound { blend_is_near, is_mixed }
import ./timeline {
  Cut, Timeline, first_beat_is_near, heard_in_full, shares_fit, silent_without_tracks,
}
import ./track

part claims/fades_and_glides, definitions/player

pub type BadTrack = track.BadTrack
pub type Frame = sound.Frame
pub type Origin = timeline.Origin
pub type SampleRate = sound.SampleRate
pub type Stretch = timeline.Stretch
pub type Track = track.Track
pub type Totals = timeline.Totals
pub type Voice = timeline.Voice
pub type Volume = sound.Volume

pub const silence: Frame = sound.silence

pub type Depth = Size where it >= 1
pub type Fade = Int where 0 <= it <= sound.max_fade

pub data Settings {
  sample_rate: SampleRate,
  depth: Depth,  // The frames that the ring holds, which is the longest stall that it can hide.
  margin: Size,  // The frames just ahead of the speaker that are never rewritten.
  fade: Fade = 0,  // The frames that a whole fade or glide takes. 0 acts as 1, which is a cut.
  match_beats: Bool = false,  // Whether a track that starts a mix enters at its first beat.
}

// What a command did.
pub data Report {
  time: Int,          // The first frame that's played with the command in effect.
  delay_frames: Int,  // The frames that the speaker plays before that one.
  delay: Duration,    // The same, rounded down to a microsecond.
  redone: Int,        // The buffered frames that were rendered again.
}

// The player doesn't resample, and such a track would play at the wrong pitch and tempo.
pub data WrongSampleRate { track: SampleRate, player: SampleRate }

WrongSampleRate is Shown {
  fn text(self) -> Text {
    "the track is at {@track} Hz, but the player is at {@player} Hz"
  }
}

// Every track has been skipped already, or ends before the sound can be changed.
pub data NothingToSkip {}

NothingToSkip is Shown {
  fn text(self) -> Text { "there's no track left to skip" }
}

// No track has the number, or it has been skipped or removed, or it starts before the sound can be
// changed.
pub data NotRemovable { track_number: Int }

NotRemovable is Shown {
  fn text(self) -> Text {
    "track {@track_number} isn't in the queue, or it's too late to remove it"
  }
}

pub type Player {
  pub readonly sample_rate: SampleRate,
  pub readonly volume: Volume = 100,  // The latest to be set, which a glide may not have reached.
  glide: Glide,
  ring: Ring,
  timeline: Timeline,

  // The last frame at which the music starts from nothing, so that the volume may step there. It's
  // time 0 until a track is queued into silence.
  fresh_start: Size,
}
  // Beyond the margin, the ring never holds sound that a command has made stale.
  claim every time in @ring.first_changeable()..@ring.written {
    @ring.frame_at(time) == @planned_at(time)
  }

  // The margin may have an earlier volume, but it too comes from where the timeline says.
  claim every time in @ring.played..@ring.written {
    any level in 0..=100 * @steps() {
      @ring.frame_at(time) == @timeline.frame_at(time).at_level(level, @steps())
    }
  }

  claim @timeline.is_ready(@ring.first_changeable())
  claim @glide.steps == @timeline.steps
  claim @glide.target == @volume and @glide.start <= @ring.first_changeable()

  // The volume moves by 100 / steps() points a frame until it's at the latest value, and stays
  // there.
  claim every time: Int {
    if time >= @first_changeable() {
      @level_at(time) == step_toward(@level_at(time - 1), @volume * @steps())
    }
  }

  // Nothing glides into the first frame, or into a track that was queued into silence. No track
  // plays on there either, so the volume is free to step.
  claim @fresh_start <= @first_changeable()
  claim if @is_at_fresh_start() { @level_at(@fresh_start - 1) == @volume * @steps() }
  claim not (@is_at_fresh_start() and @plays_on_at(@fresh_start))
  claim every pub method except [enqueue] { @fresh_start == old @fresh_start }

  // Each track counts two seconds in frames just as the player does.
  claim @timeline.is_all_at(@sample_rate)

  // No call rewrites the margin, moves it or throws away buffered sound.
  claim every pub method {
    @ring.margin == old @ring.margin
      and @ring.written >= old @ring.written
      and every time in @ring.played..min(old @ring.played + old @ring.margin, old @ring.written) {
        @ring.frame_at(time) == (old @ring).frame_at(time)
      }
  }

  // Whichever call ends a silence, the music is at the latest volume from its first frame.
  claim every pub method {
    if (old self).is_in_silence() and not @is_in_silence() { @is_at_latest_volume() }
  }

  // If a track plays on across the margin's edge, no call makes its volume jump there.
  claim every pub method {
    first_changeable = (old self).first_changeable()
    if @plays_on_at(first_changeable) {
      (old self).plays_on_at(first_changeable)
        and @level_at(first_changeable - 1) == (old self).level_at(first_changeable - 1)
    }
  }

  // The settings never change, so a delay is always worked out at the rate that the caller gave.
  claim every pub method {
    @sample_rate == old @sample_rate
      and @ring.depth() == (old @ring).depth()
      and @timeline.has_settings_of(old @timeline)
  }

  // Only a skip puts the track to skip ahead of the one that's due, and no call takes a skip back.
  claim every pub method except [skip, remove] {
    @track_to_skip() == max((old self).track_to_skip(), @track_due())
  }

  // Only a removal loses a track that's still to come.
  claim every pub method except [remove] {
    every number in @track_due()..(old self).queued_count() {
      @holds(number) == (old self).holds(number)
    }
  }

  // A track that has gone never comes back, and no other is given its number.
  claim every pub method {
    @queued_count() >= (old self).queued_count() and every number: Int {
      if @holds(number) {
        (old self).holds(number) or number >= (old self).queued_count()
      }
    }
  }

pub fn Player.new(settings: Settings) -> Player {
  claim result.now() == 0 and result.buffered() == 0 and result.remaining() == 0
  claim result.queued_count() == 0 and result.track_to_skip() == 0
  claim result.sample_rate == settings.sample_rate and result.volume == 100
  claim result.ring.depth() == settings.depth and result.ring.margin == settings.margin
  claim result.steps() == max(settings.fade, 1)
    and result.timeline.match_beats == settings.match_beats
  claim result.last_mix() == -result.steps() and result.level_at(0) == 100 * result.steps()
  claim never panics

  steps = max(settings.fade, 1)
  Player {
    sample_rate: settings.sample_rate,
    glide: Glide.at_rest(steps, 100),
    ring: Ring.new(settings.depth, settings.margin),
    timeline: Timeline(steps, settings.match_beats),
    fresh_start: 0,
  }
}

// The time of the next frame that the speaker plays.
pub fn Player.now(self) -> Int { @ring.played }

// How many frames the speaker can play before it needs another fill.
pub fn Player.buffered(self) -> Int {
  claim result == @ring.written - @ring.played

  @ring.buffered()
}

// How many frames the speaker can play before the music runs out, counting any that's fading out.
pub fn Player.remaining(self) -> Int {
  // The music lasts that long with no gap beyond the margin, and there's none afterward.
  claim result >= 0 and every time: Int {
    if time >= @first_changeable() { @has_sound_at(time) == (time < @now() + result) }
  }

  claim every time: Int { time < @now() + result or not @has_sound_at(time) }

  // It ends on the last frame of music, so it's 0 as soon as there's none left to hear.
  claim result == 0 or @has_sound_at(@now() + result - 1)

  max(@timeline.sound_end() - @now(), 0)
}

// Says where the buffered music came from, in queue order. Stretches overlap in a mix.
pub fn Player.stretches(self) -> List<Stretch> {
  claim @timeline.is_listed_by(result, @ring.played, @ring.written)

  @timeline.stretches(@now(), @ring.written)
}

// Renders until the ring is full, with silence after the last track, and returns how many frames
// it added. It also lets go of the tracks that have been played, or have faded.
pub fn Player.fill(edit self) -> ignorable Int {
  claim @now() == (old self).now() and @buffered() == (old @ring).depth()
  claim result == @buffered() - (old self).buffered() and result == @rendered_since(old self)
  claim @keeps_the_plan_of(old self) and @timeline.holds_nothing_ended_by(@now())
  claim terminates
  claim never allocates

  // A silence lasts until a track is queued, so a fill can't end one.
  prove if @is_in_silence() {
    every time: Int { time < @first_changeable() or not @has_sound_at(time) }
  }

  @timeline.forget_before(@now())
  render(edit @ring, @timeline, @glide, @ring.written, @ring.limit())
}

// The speaker plays the next out.size frames into `out`. Returns how many were missing because a
// stall outlasted the buffer. Those are silent, and the music goes on without them.
pub fn Player.play(edit self, edit out: [Frame]) -> Int {
  spec before = old self

  claim @now() == before.now() + out.size and result == max(out.size - before.buffered(), 0)
  claim every i in 0..out.size {
    out[i] == if i < before.buffered() { before.sound_at(before.now() + i) } else { silence }
  }

  claim @keeps_the_plan_of(before) and @rendered_since(before) == 0
  claim terminates
  claim never allocates
  claim never frees

  @ring.play(edit out)
}

// Adds a track to the end of the queue. The report says when it starts, unless a later skip or
// removal brings that forward. It doesn't wait for tracks that are fading out. If it's queued into
// silence, it starts at the latest volume.
pub fn Player.enqueue(edit self, take next: Track) -> ignorable Report fails WrongSampleRate {
  spec before = old self

  claim fails == ((old next).sample_rate != @sample_rate)
  claim if fails { identical(self, before) }

  // It starts as soon as it's no other track's turn, and takes nothing from those that fade out.
  claim if succeeds {
    result.time >= before.first_changeable()
      and before.origin_at(result.time) is none
      and (every time in before.first_changeable()..result.time {
        before.origin_at(time) is not none
      })
      and @obeys(result, before)
      and @last_mix() == before.last_mix()
      and @timeline.keeps_tracks_before(before.queued_count(), before.timeline)
  }

  // A glide carries on into it, unless it's queued into silence.
  claim @volume == before.volume and (before.is_in_silence() or identical(@glide, before.glide))
  claim if succeeds {
    @fresh_start
      == if before.is_in_silence() { before.first_changeable() } else { before.fresh_start }
  }

  claim if succeeds { @redid_just_the_affected(result, before) }

  // The track takes the next number, and brings its own frames and beats.
  claim if succeeds {
    entry = @entry_of(old next, result.time)
    end = result.time + (old next).frames.size - entry
    @queued_count() == before.queued_count() + 1
      and @now() + @remaining() == max(end, before.now() + before.remaining())
      and @origin_at(end) is none
      and every time in result.time..end {
        @origin_at(time) is some(origin)
          and origin.number == before.queued_count()
          and identical(origin.track, old next)
          and origin.position == entry + time - result.time
          and @is_beat(time) == (old next).is_beat(origin.position)
      }
  }

  claim terminates

  if next.sample_rate != @sample_rate {
    fail WrongSampleRate { track: next.sample_rate, player: @sample_rate }
  }

  first_changeable = @ring.first_changeable()
  if @timeline.is_silent_at(first_changeable) {
    @glide = Glide.at_rest(@glide.steps, @volume)
    @fresh_start = first_changeable
  }

  start = @timeline.append(next, first_changeable)
  prove every t in @timeline.sound_end()..@ring.written { @timeline.frame_at(t) == silence } by {
    silent_without_tracks(@timeline, t)
  }

  @report(start, redo(edit @ring, @timeline, @glide, start, @timeline.end()))
}

// Glides to a volume, from the first frame that can still be changed. If that begins by retracing
// a glide that's under way, the report gives the frame at which the two part. The change is made at
// once if that first frame is time 0, if it's silent, or if a track was queued into silence there.
pub fn Player.set_volume(edit self, volume: Volume) -> ignorable Report {
  spec before = old self

  claim @obeys(result, before) and @redid_just_the_affected(result, before)
  claim @volume == volume and identical(@timeline, before.timeline)
  claim if volume == before.volume {
    result.time == before.first_changeable() and identical(self, before)
  } else if before.is_at_fresh_start() or before.is_in_silence() {
    result.time == before.first_changeable()
      and @level_at(before.first_changeable() - 1) == volume * @steps()
  } else {
    result.time >= before.first_changeable()
      and @level_at(result.time) != before.level_at(result.time)
      and every time in before.first_changeable() - 1..result.time {
        @level_at(time) == before.level_at(time)
      }
  }

  claim terminates
  claim never allocates

  first_changeable = @ring.first_changeable()
  if volume == @volume { return @report(first_changeable, 0) }

  (next, time) = if @can_step_volume() {
    (Glide.at_rest(@glide.steps, volume), first_changeable)
  } else {
    gliding = @glide.toward(volume, first_changeable)
    (gliding, gliding.parts_from(@glide))
  }

  end = @timeline.sound_end()
  prove every t in first_changeable..end { (next.level_at(t) == @glide.level_at(t)) == (t < time) }

  prove every t in end..@ring.written { @timeline.frame_at(t) == silence } by {
    silent_without_tracks(@timeline, t)
  }

  @volume = volume
  @glide = next
  @report(time, redo(edit @ring, @timeline, @glide, time, end))
}

// Moves to the next track on the first beat that can still be changed, or to silence if there's no
// next track. If that beat is more than two seconds beyond the margin, it doesn't wait for it. Each
// call skips one more track, even if the last skip hasn't been heard yet. A track that's ended
// partway through fades out from that beat, while the rest of the queue fades in.
pub fn Player.skip(edit self) -> ignorable Report fails NothingToSkip {
  spec before = old self

  claim succeeds == before.timeline.has_track_to_skip(before.first_changeable())
  claim if fails { identical(self, before) }
  claim if succeeds {
    before.timeline.is_first_beat(result.time, before.first_changeable())
      and @obeys(result, before)
      and identical(@glide, before.glide)
  }

  // However the beats are marked, the instructor isn't kept waiting.
  claim if succeeds { result.delay_frames <= @ring.margin + 2 * @sample_rate }

  claim if succeeds { @lacks_rest_of_track(result.time, before) }
  claim if succeeds { @redid_just_the_affected(result, before) }
  claim @queued_count() == before.queued_count()

  // It ends exactly one track, even where that removes no frames, and the next skip ends the next.
  claim succeeds == (before.track_to_skip() < before.queued_count())
  claim if succeeds {
    @timeline.has_passed(before.track_to_skip(), result.time, before.timeline)
      and @track_to_skip() == before.track_after(before.track_to_skip())
  }

  claim every number: Int { @track_after(number) == before.track_after(number) }

  // That track fades out if the skip lands partway through it, and earlier ones carry on fading.
  claim if succeeds {
    @timeline.fades_out(before.track_to_skip(), result.time, before.timeline)
      and @timeline.keeps_tracks_before(before.track_to_skip(), before.timeline)
  }

  claim terminates
  claim never allocates

  old_end = @timeline.end()
  Cut { time, distance } = @timeline.skip(@ring.first_changeable()) else fail NothingToSkip {}
  proof first_beat_is_near(before.timeline, time, before.first_changeable(), @sample_rate)

  // If the beat is the track's own end, it ends when it would have anyway.
  if distance == 0 { return @report(time, 0) }
  @report(time, redo(edit @ring, @timeline, @glide, time, old_end))
}

// Takes a track out of the queue, given its number as the stretches show it. The next one starts
// where it would have, which is the time that's reported. It's too late once the track's first
// frame is inside the safety margin.
pub fn Player.remove(edit self, track_number: Int) -> ignorable Report fails NotRemovable {
  spec before = old self

  claim succeeds == before.timeline.can_remove(track_number, before.first_changeable())
  claim if fails { identical(self, before) }
  claim if succeeds {
    @timeline.lacks_track(track_number, result.time, before.timeline)
  }

  claim if succeeds {
    @obeys(result, before) and @redid_just_the_affected(result, before)
  }

  // None of the track has been heard, and none of it is left to be.
  claim if succeeds {
    every time: Int {
      @voice_at(track_number, time) is none
        and (time >= before.first_changeable() or before.voice_at(track_number, time) is none)
    }
  }

  // It makes no mix, and leaves the glide and the skips as they are.
  claim @last_mix() == before.last_mix() and identical(@glide, before.glide)
  claim @queued_count() == before.queued_count()
  claim if succeeds {
    to_skip = before.track_to_skip()
    @track_to_skip() == if to_skip == track_number { before.track_after(to_skip) } else { to_skip }
  }

  claim terminates
  claim never allocates

  old_end = @timeline.end()
  start = @timeline.remove(track_number, @ring.first_changeable())
    else fail NotRemovable { track_number }
  @report(start, redo(edit @ring, @timeline, @glide, start, old_end))
}

// A step can't click if there's no sound for it to interrupt.
fn Player.can_step_volume(self) -> Bool {
  first_changeable = @ring.first_changeable()
  first_changeable == @fresh_start or @timeline.is_silent_at(first_changeable)
}

fn Player.report(self, time: Int, redone: Int) -> Report {
  proved require time >= @now()

  delay_frames = time - @now()
  delay = duration_of(delay_frames, @sample_rate) else panic("a delay is under 36,000 years")
  Report { time, delay_frames, delay, redone }
}

fn duration_of(frames: Int, sample_rate: SampleRate) -> Duration? {
  claim if result is some(length) { is_length_of(length, frames, sample_rate) }

  // Only a length of more than 36,000 years and a glide is refused.
  claim if 0 <= frames <= 36_000 * 365 * 24 * 3600 * sample_rate + sound.max_fade {
    result is not none
  }

  Duration.checked_from_micros(try frames.mul_div(1_000_000, sample_rate, :floor))
}
