// A piece of decoded music, and where its beats are.
import ./sound { Frame, SampleRate }

// A track never changes, and its copies share their sound, so queuing one twice costs no memory.
pub type Track {
  pub readonly sample_rate: SampleRate,
  pub readonly frames: Frozen<List<Frame>>,
  pub readonly beats: Frozen<List<Int>>,
}
  claim @frames.size >= 1
  claim every beat in @beats.value { 0 <= beat < @frames.size }
  claim every j in 0..@beats.size {
    every i in 0..j { @beats[i] < @beats[j] }
  }

// A number is an index into the list of beats.
pub type BadTrack = empty | beat_outside_track(Int) | beat_out_of_order(Int) | impossible_tempo

BadTrack is Shown {
  fn text(self) -> Text {
    match self {
      :empty => "the track has no frames"
      :beat_outside_track(index) => "beat {index} is outside the track"
      :beat_out_of_order(index) => "beat {index} isn't later than the one before it"
      :impossible_tempo => "the tempo has to be above 0, and at most one beat for each frame"
    }
  }
}

// Makes a track whose beats are at the given frames. If there are none, as in an announcement, a
// skip may cut it anywhere.
pub fn Track.new(sample_rate: SampleRate, take frames: List<Frame>, take beats: List<Int>) -> Track
    fails BadTrack {
  claim succeeds == ((old frames).size > 0 and are_in_order_inside(old beats, (old frames).size))
  claim if succeeds {
    result.sample_rate == sample_rate
      and result.frames.value == old frames
      and result.beats.value == old beats
  }

  claim never panics

  if frames.is_empty() { fail :empty }
  for index, beat in beats {
    if not 0 <= beat < frames.size { fail :beat_outside_track(index) }
    if index > 0 and beat <= beats[index - 1] { fail :beat_out_of_order(index) }
  }

  Track { sample_rate, frames: Frozen.of(frames), beats: Frozen.of(beats) }
}

// Makes a track with a steady tempo. Each beat is on the frame that's nearest to its exact time.
pub fn Track.with_tempo(
  sample_rate: SampleRate,
  take frames: List<Frame>,
  beats_per_minute: F64,
  first_beat: Int = 0,
) -> Track fails BadTrack {
  claim if succeeds {
    result.sample_rate == sample_rate
      and result.frames.value == old frames
      and result.beats.first() == first_beat
  }

  // The beats don't drift, and they go on to the end of the track.
  spec frames_per_beat = 60.0 * F64(sample_rate) / beats_per_minute
  claim if succeeds and is_precise(result.frames.size, frames_per_beat) {
    are_steady(result.beats.value, first_beat, frames_per_beat)
      and F64(first_beat) + F64(result.beats.size) * frames_per_beat
        >= F64(result.frames.size) - beat_tolerance
  }

  // Any tempo that music could have is accepted, at any sample rate.
  claim if is_precise((old frames).size, frames_per_beat) and frames_per_beat >= 2.0 {
    succeeds == (0 <= first_beat < (old frames).size)
  }

  claim never panics

  period = 60.0 * F64(sample_rate) / beats_per_minute
  if not (period.is_finite() and period >= 1.0) { fail :impossible_tempo }

  spec is_covered = is_precise(frames.size, period) and 0 <= first_beat < frames.size

  // Each beat is measured from the first, since adding up rounded periods would drift.
  var beats: List<Int> = [first_beat]
  for count in 1..frames.size {
    invariant beats.size == count
    invariant if is_covered { are_steady(beats, first_beat, period) }
    invariant if is_covered { F64(first_beat) + F64(count) * period >= F64(count) - 0.001 }

    position = (F64(first_beat) + F64(count) * period).round()
    prove if is_covered { position >= 0.0 }
    prove if is_covered and position >= F64(frames.size) {
      F64(first_beat) + F64(count) * period >= F64(frames.size) - beat_tolerance
    }

    beat = position.to_int(0, frames.size) else break
    if beat == frames.size { break }
    beats.push(beat)
  }

  Track.new(sample_rate, frames, beats)
}

// Returns the first place, at or after a position, where a skip may cut the track.
pub fn Track.next_beat(self, position: Int) -> Int {
  require position <= @frames.size
  claim position <= result and @is_beat(result)
  claim every earlier in position..result { not @is_beat(earlier) }
  claim result <= max(position, 0) + 2 * @sample_rate

  if position <= 0 { return 0 }
  if @beats.is_empty() { return position }
  marked = @beats.get(@beats.partition_point(beat => beat < position)) else @frames.size

  // A skip waits two seconds at most.
  if @is_over_two_seconds(marked - position) { position } else { marked }
}

// The frames before the first marked beat, which a matched mix leaves out. It's 0 if there's no
// such beat in the first two seconds.
internal fn Track.lead_in(self) -> Size {
  claim result == match @beats.first() {
    some(beat) if beat <= 2 * @sample_rate => beat
    else => 0
  }

  claim result < @frames.size and @is_beat(result)

  beat = @beats.first() else return 0
  if @is_over_two_seconds(beat) { 0 } else { beat }
}

// It subtracts the sample rate, since doubling that could overflow.
fn Track.is_over_two_seconds(self, length: Size) -> Bool { length - @sample_rate > @sample_rate }

spec fn are_in_order_inside(beats: [Int], length: Int) -> Bool {
  (every beat in beats { 0 <= beat < length })
    and every i in 1..beats.size { beats[i - 1] < beats[i] }
}

// Half a frame, and a little for the rounding of floats.
const beat_tolerance = 0.501

// Whether a track and its beat are short enough for floats to keep to that tolerance. The limit is
// a day at 48 kHz.
spec fn is_precise(length: Int, period: F64) -> Bool {
  length <= 1 << 32 and period <= F64(1 << 32)
}

spec fn are_steady(beats: [Int], first_beat: Int, period: F64) -> Bool {
  every count, beat in beats {
    (F64(beat) - F64(first_beat) - F64(count) * period).abs() <= beat_tolerance
  }
}

// Whether a skip may cut the track just before a frame. Its start and end count as beats, and so
// does a frame that's more than two seconds before the next one.
pub spec fn Track.is_beat(self, position: Int) -> Bool {
  0 <= position <= @frames.size
    and (position == 0
      or position == @frames.size
      or @beats.size == 0
      or @beats.has(position)
      or not @has_beat_between(position, position + 2 * @sample_rate))
}

// Whether a marked beat or the track's end is at either of two positions, or between them.
spec fn Track.has_beat_between(self, first: Int, last: Int) -> Bool {
  first <= @frames.size <= last or any beat in @beats.value { first <= beat <= last }
}
