// Sound that's easy to read in a test.
import ./sound { Frame }
import ./track { Track }

// The channels differ, so that a test notices if they're swapped.
pub fn frames_of(levels: [Int]) -> List<Frame> {
  levels.map(level => Frame { left: i16(level), right: i16(-level) })
}

// A speaker's buffer that isn't silent, so that a test notices a frame that's left unwritten.
pub fn stale_frames(count: Size) -> List<Frame> { List.filled(count, Frame { left: 7, right: 7 }) }

// At this rate a frame lasts a millisecond.
pub const test_rate = 1000

// A track whose frames count up from a level, so that each shows where it came from.
pub fn ramp(first_level: Int, length: Size, beats: [Int] = []) -> Track {
  Track.new(test_rate, frames_of(List.filled_by(length, i => first_level + i)), beats)
}
