// Sound that's easy to read in a test.
import ./sound { Frame }

// The channels differ, so that a test notices if they're swapped.
pub fn frames_of(levels: [Int]) -> List<Frame> {
  levels.map(level => Frame { left: i16(level), right: i16(-level) })
}

// A speaker's buffer that isn't silent, so that a test notices a frame that's left unwritten.
pub fn stale_frames(count: Size) -> List<Frame> { List.filled(count, Frame { left: 7, right: 7 }) }
