// Stereo frames, and how a volume scales them.

// One instant of 16-bit stereo sound. Every position and length in this package counts frames.
pub data Frame { left: i16, right: i16 }

pub const silence = Frame { left: 0, right: 0 }

// Frames per second.
pub type SampleRate = Int where it >= 1

// Returns the time that's some frames after another.
pub fn time_after(time: Size, frames: Size) -> Size {
  Size.of(time + frames) else panic("fewer than 2^56 frames are played or queued")
}

// A percentage of the track's own amplitude. It can't amplify, so nothing ever clips.
pub type Volume = Int where 0 <= it <= 100

pub const max_fade = 1_000_000

// The frames that a whole fade takes, from nothing to all or back. One step is a cut.
pub type Steps = Int where 1 <= it <= max_fade

// A volume in fixed point. Shifting keeps up with a plain copy, and dividing each sample by 100
// takes three times as long.
const gain_bits = 15
const unit_gain = 1 << gain_bits
type Gain = i32 where 0 <= it <= unit_gain

fn gain_of(volume: Volume) -> Gain { i32((volume * unit_gain + 50) / 100) }

fn gain_at(level: Int, steps: Steps) -> Gain {
  require 0 <= level <= 100 * steps

  i32((level * unit_gain / steps + 50) / 100)
}

fn scale_sample(sample: i16, gain: Gain) -> i16 {
  i16((i32(sample) * gain + unit_gain / 2) >> gain_bits)
}

pub fn Frame.at_volume(self, volume: Volume) -> Frame {
  claim is_scaled(result.left, @left, volume) and is_scaled(result.right, @right, volume)
  claim if volume == 100 { result == self }
  claim if volume == 0 or self == silence { result == silence }

  @at_gain(gain_of(volume))
}

// Scales by a volume of level / steps. A whole volume sounds the same whether a glide rests on it
// or passes through it, so a frame whose level stays the same never has to be redone.
internal fn Frame.at_level(self, level: Int, steps: Steps) -> Frame {
  require 0 <= level <= 100 * steps
  claim every volume: Volume {
    if level == volume * steps { result == @at_volume(volume) }
  }

  claim if self == silence { result == silence }

  @at_gain(gain_at(level, steps))
}

fn Frame.at_gain(self, gain: Gain) -> Frame {
  Frame { left: scale_sample(@left, gain), right: scale_sample(@right, gain) }
}

// Adds up frames that have each been multiplied by a share, and so is `steps` times too loud. It's
// only rounded once, however many tracks sound.
pub data Blend { left: Int, right: Int }

pub fn Blend.frame(self, steps: Steps) -> Frame {
  proved require fits(@left, steps) and fits(@right, steps)
  claim result == blended(@left, @right, steps)

  Frame { left: unblend(@left, steps), right: unblend(@right, steps) }
}

fn unblend(total: Int, steps: Steps) -> i16 {
  proved require fits(total, steps)
  claim result == nearest_sample(total, steps)

  i16((total + steps / 2).floor_div(steps))
}

// All the music that's rendered passes through this loop.
pub simd fn copy_at_volume(source: [Frame], volume: Volume, edit target: [Frame]) {
  require source.size == target.size
  claim every i in 0..source.size { target[i] == source[i].at_volume(volume) }

  for i, frame in source { target[i] = frame.at_volume(volume) }
}

// Whether a sample is within one step of the exact product.
pub spec fn is_scaled(scaled: Int, sample: Int, volume: Int) -> Bool {
  -100 <= scaled * 100 - sample * volume <= 100
}

// Whether a total could be made of samples whose shares add up to no more than `shares`.
pub spec fn fits(total: Int, shares: Int) -> Bool { -32_768 * shares <= total <= 32_767 * shares }

pub spec fn blended(left: Int, right: Int, steps: Steps) -> Frame {
  Frame { left: nearest_sample(left, steps), right: nearest_sample(right, steps) }
}

spec fn nearest_sample(total: Int, steps: Steps) -> i16 {
  i16(max(-32_768, min((total + steps / 2).floor_div(steps), 32_767)))
}

// Whether a sample is within two steps of total / steps, at a volume of level / steps.
pub spec fn is_mixed(sample: Int, total: Int, level: Int, steps: Int) -> Bool {
  scale = 100 * steps * steps
  -2 * scale <= sample * scale - total * level <= 2 * scale
}

pub proof fn blend_is_near(left: Int, right: Int, level: Int, steps: Steps) {
  require fits(left, steps), fits(right, steps), 0 <= level <= 100 * steps

  spec frame = blended(left, right, steps).at_level(level, steps)
  claim is_mixed(frame.left, left, level, steps) and is_mixed(frame.right, right, level, steps)

  sample_is_near(left, level, steps)
  sample_is_near(right, level, steps)
}

proof fn sample_is_near(total: Int, level: Int, steps: Steps) {
  require fits(total, steps), 0 <= level <= 100 * steps
  claim is_mixed(
    scale_sample(nearest_sample(total, steps), gain_at(level, steps)),
    total,
    level,
    steps,
  )

  sample = nearest_sample(total, steps)
  gain = gain_at(level, steps)
  scaled = scale_sample(sample, gain)
  whole = 100 * steps

  // The blend is rounded by at most half a step.
  prove -steps <= 2 * (sample * steps - total) <= steps

  // So are the gain and the product.
  product_bound(2 * (gain * whole - level * unit_gain), whole, sample, unit_gain)

  // That puts the scaled blend within one step.
  prove -whole <= scaled * whole - sample * level <= whole

  product_bound(scaled * whole - sample * level, whole, steps, steps)
}

proof fn product_bound(a: Int, a_limit: Int, b: Int, b_limit: Int) {
  require -a_limit <= a <= a_limit, -b_limit <= b <= b_limit
  claim -a_limit * b_limit <= a * b <= a_limit * b_limit
}

pub proof fn blend_of_one(frame: Frame, steps: Steps) {
  claim blended(frame.left * steps, frame.right * steps, steps) == frame
}
