// A deep playback buffer that answers commands at once, by remaking sound that hasn't played yet.
//
// Queue tracks on a Player, call `fill` whenever there's time, and let the speaker call `play`.
// Times and lengths count frames, and time 0 is the first frame that the speaker plays.

pub module

import ./ring { Ring }
import ./sound
import ./timeline { Cut, Timeline }
import ./track

pub type BadTrack = track.BadTrack
pub type Frame = sound.Frame
pub type SampleRate = sound.SampleRate
pub type Stretch = timeline.Stretch
pub type Track = track.Track
pub type Volume = sound.Volume

pub const silence: Frame = sound.silence

pub type Depth = Size where it >= 1

pub data Settings {
  sample_rate: SampleRate,
  depth: Depth,  // The frames that the ring holds, which is the longest stall that it can hide.
  margin: Size,  // The frames just ahead of the speaker that are never rewritten.
}

// What a command did.
pub data Report {
  time: Int,          // The first frame that's played with the command in effect.
  delay_frames: Int,  // The frames that the speaker plays before that one.
  delay: Duration,    // The same, rounded down to a microsecond.
  redone: Int,        // The buffered frames that were rendered again.
}

// The player doesn't resample, and such a track would play at the wrong pitch and tempo.
pub data WrongSampleRate { track: SampleRate, player: SampleRate }

WrongSampleRate is Shown {
  fn text(self) -> Text {
    "the track is at {@track} Hz, but the player is at {@player} Hz"
  }
}

// Every track has been skipped already, or ends before the sound can be changed.
pub data NothingToSkip {}

NothingToSkip is Shown {
  fn text(self) -> Text { "there's no track left to skip" }
}

pub type Player {
  pub readonly sample_rate: SampleRate,
  pub readonly volume: Volume = 100,
  ring: Ring,
  timeline: Timeline = Timeline(),
}

pub fn Player.new(settings: Settings) -> Player {
  Player { sample_rate: settings.sample_rate, ring: Ring.new(settings.depth, settings.margin) }
}

// The time of the next frame that the speaker plays.
pub fn Player.now(self) -> Int { @ring.played }

// How many frames the speaker can play before it needs another fill.
pub fn Player.buffered(self) -> Int { @ring.buffered() }

// How many frames the speaker can play before the queue runs out.
pub fn Player.remaining(self) -> Int { max(@timeline.end() - @now(), 0) }

// Says where the buffered music came from, in the order that it will play.
pub fn Player.stretches(self) -> List<Stretch> { @timeline.stretches(@now(), @ring.written) }

// Renders until the ring is full, with silence after the last track, and returns how many frames
// it added. It also lets go of the tracks that have been played.
pub fn Player.fill(edit self) -> ignorable Int {
  @timeline.forget_before(@now())
  render(edit @ring, @timeline, @volume, @ring.written, @ring.limit())
}

// The speaker plays the next out.size frames into `out`. Returns how many were missing because a
// stall outlasted the buffer. Those are silent, and the music goes on without them.
pub fn Player.play(edit self, edit out: [Frame]) -> Int { @ring.play(edit out) }

// Adds a track to the end of the queue. The report says when it starts, unless a later skip brings
// that forward.
pub fn Player.enqueue(edit self, take next: Track) -> ignorable Report fails WrongSampleRate {
  if next.sample_rate != @sample_rate {
    fail WrongSampleRate { track: next.sample_rate, player: @sample_rate }
  }

  start = @timeline.append(next, @ring.first_changeable())
  @report(start, redo(edit @ring, @timeline, @volume, start, @timeline.end()))
}

// Changes the volume from the first frame that can still be changed.
pub fn Player.set_volume(edit self, volume: Volume) -> ignorable Report {
  time = @ring.first_changeable()
  if volume == @volume { return @report(time, 0) }

  @volume = volume
  @report(time, redo(edit @ring, @timeline, @volume, time, @timeline.end()))
}

// Moves to the next track on the first beat that can still be changed, or to silence if there's no
// next track. Each call skips one more track, even if the last skip hasn't been heard yet.
pub fn Player.skip(edit self) -> ignorable Report fails NothingToSkip {
  old_end = @timeline.end()
  Cut { time, removed } = @timeline.skip(@ring.first_changeable()) else fail NothingToSkip {}

  // After its last beat, a track ends when it would have anyway.
  if removed == 0 { return @report(time, 0) }
  @report(time, redo(edit @ring, @timeline, @volume, time, old_end))
}

fn Player.report(self, time: Int, redone: Int) -> Report {
  delay_frames = time - @now()
  micros = delay_frames.mul_div(1_000_000, @sample_rate, :floor)
    else panic("a queue lasts less than 290,000 years")

  Report { time, delay_frames, delay: micros * 1us, redone }
}

// Renders again whatever is buffered between two times, and returns how many frames that was. It
// works in place, so a stall right after a command finds the buffer as deep as it was.
fn redo(edit output: Ring, plan: Timeline, volume: Volume, from: Int, to: Int) -> Int {
  end = min(to, output.written)
  if from >= end { return 0 }
  render(edit output, plan, volume, from, end)
}

// Writes the sound between two times, and returns how many frames that was.
fn render(edit output: Ring, plan: Timeline, volume: Volume, from: Int, to: Int) -> Int {
  var time = from
  while time < to {
    // No track is queued to start after a gap that can still be changed, so silence is the end.
    source = plan.frames_from(time) else break
    count = min(source.size, to - time)
    output.write(time, source[..count], volume)
    time += count
  }

  output.write_silence(time, to)
  to - from
}
