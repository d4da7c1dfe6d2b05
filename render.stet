// Writes to the ring what the timeline plans, at the glide's volume.
import ./glide { Glide }
import ./ring { Ring }
import ./sound { silence }
import ./timeline { Timeline, block_size, silent_without_tracks }

// Renders again whatever is buffered between two times, and returns how many frames that was. It
// works in place, so a stall right after a command finds the buffer as deep as it was.
pub fn redo(edit output: Ring, plan: Timeline, glide: Glide, from: Int, to: Int) -> Int {
  require from >= output.first_changeable()
  claim result == max(min(to, old output.written) - from, 0)
    and output.written == old output.written
  claim if result == 0 {
    identical(output, old output)
  } else {
    output.is_written_only_at(old output, from, from + result)
  }

  claim every t in from..from + result { output.frame_at(t) == glide.scaled(plan.frame_at(t), t) }

  end = min(to, output.written)
  if from >= end { return 0 }
  render(edit output, plan, glide, from, end)
}

// Writes the sound between two times, and returns how many frames that was.
pub fn render(edit output: Ring, plan: Timeline, glide: Glide, from: Int, to: Int) -> Int {
  require output.first_changeable() <= from <= output.written, from <= to <= output.limit()
  claim result == to - from and output.is_written_only_at(old output, from, to)
  claim every t in from..to { output.frame_at(t) == glide.scaled(plan.frame_at(t), t) }

  var time = from
  while time < to {
    invariant from <= time <= to and output.is_written_only_at(old output, from, time)
    invariant every t in from..time { output.frame_at(t) == glide.scaled(plan.frame_at(t), t) }
    decreases to - time

    if glide.has_arrived(time) and plan.frames_from(time) is some(source) {
      count = min(source.size, to - time)
      output.write(time, source[..count], glide.target)
      time += count
    } else if time < plan.sound_end() {
      count = min(block_size, to - time)
      render_block(edit output, plan, glide, time, count)
      time += count
    } else {
      break
    }
  }

  prove every t in time..to { plan.frame_at(t) == silence } by { silent_without_tracks(plan, t) }
  output.write_silence(time, to)
  to - from
}

// Writes a few frames of a fade or a glide, where each needs its own arithmetic.
fn render_block(edit output: Ring, plan: Timeline, glide: Glide, start: Size, count: Size) {
  require output.first_changeable() <= start <= output.written
  require count <= block_size, count <= output.limit() - start
  claim output.is_written_only_at(old output, start, start + count)
  claim every t in start..start + count { output.frame_at(t) == glide.scaled(plan.frame_at(t), t) }

  var block = [silence; block_size]
  plan.mix(start, edit block[..count])
  glide.scale(start, edit block[..count])
  output.write(start, block[..count], 100)
}
