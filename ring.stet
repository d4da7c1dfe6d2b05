// The output ring, and the simulated speaker that drains it. Only this module can write to the
// ring, so the safety margin is enforced here.
//
// A time is a count of the frames that the speaker has played since it began.
//
//     played       first_changeable             written       limit
//       |-- margin --|------ may be redone ------|--- room ---|
import ./sound { Frame, Volume, copy_at_volume, silence, time_after }

pub type Ring {
  cells: List<Frame>,
  head: Size = 0,  // The cell that the speaker plays next.
  pub readonly margin: Size,
  pub readonly played: Size = 0,
  pub readonly written: Size = 0,
  pub readonly work: ProofOnly<Work> = proof_only(Work { frames: 0 }),
}
  claim @head < @cells.size and 0 <= @played <= @written <= @played + @cells.size

// Counts every frame that's ever written. Without it, no claim could tell a frame that was left
// alone from one that was rendered again with the same result. It costs nothing at run time.
pub spec data Work { frames: Int }

pub fn Ring.new(depth: Size, margin: Size) -> Ring {
  require depth >= 1
  claim result.depth() == depth and result.margin == margin and result.written == 0

  Ring { cells: List.filled(depth, silence), margin }
}

pub fn Ring.buffered(self) -> Int { @written - @played }

// The time that the ring reaches when it's full.
pub fn Ring.limit(self) -> Size { time_after(@played, @cells.size) }

// The margin protects only what has been written, since the rest would be written for the first
// time.
pub fn Ring.first_changeable(self) -> Int {
  claim result == min(@played + @margin, @written)

  @played + min(@margin, @buffered())
}

// Writes music from a time on, over what's there or after it.
pub fn Ring.write(edit self, start: Int, source: [Frame], volume: Volume) {
  require @first_changeable() <= start <= @written, source.size <= @limit() - start
  claim @is_written_only_at(old self, start, start + source.size)
  claim every time in start..start + source.size {
    @frame_at(time) == source[time - start].at_volume(volume)
  }

  (cell, straight) = @locate(start, source.size)
  copy_at_volume(source[..straight], volume, edit @cells[cell..cell + straight])
  copy_at_volume(source[straight..], volume, edit @cells[..source.size - straight])
  @written = max(@written, start + source.size)
  @work = proof_only(Work { frames: @work.frames + source.size })
}

pub fn Ring.write_silence(edit self, start: Int, end: Int) {
  require @first_changeable() <= start <= @written, start <= end <= @limit()
  claim @is_written_only_at(old self, start, end)
  claim every time in start..end { @frame_at(time) == silence }

  (cell, straight) = @locate(start, end - start)
  @cells[cell..cell + straight].fill(silence)
  @cells[..end - start - straight].fill(silence)
  @written = max(@written, end)
  @work = proof_only(Work { frames: @work.frames + end - start })
}

// Plays the next out.size frames, and returns how many of them were missing. Those are silent, and
// their time passes all the same.
pub fn Ring.play(edit self, edit out: [Frame]) -> Int {
  claim @played == old @played + out.size and @written == max(old @written, @played)
  claim @depth() == (old self).depth() and @margin == old @margin and @work == old @work
  claim result == max(@played - old @written, 0)
  claim every i in 0..out.size {
    out[i]
      == if old @played + i < old @written { (old self).frame_at(old @played + i) } else { silence }
  }

  claim every time in @played..@written { @frame_at(time) == (old self).frame_at(time) }

  ready = min(out.size, @buffered())
  (cell, straight) = @locate(@played, ready)
  out[..straight].copy_from(@cells[cell..cell + straight])
  out[straight..ready].copy_from(@cells[..ready - straight])
  out[ready..].fill(silence)

  @head = @cell_of(@played + ready)
  @played = time_after(@played, out.size)
  @written = max(@written, @played)
  out.size - ready
}

fn Ring.cell_of(self, time: Size) -> Int {
  cell = @head + (time - @played)
  if cell < @cells.size { cell } else { cell - @cells.size }
}

// Returns the first cell of a run of frames, and how many of them come before the ring wraps.
fn Ring.locate(self, start: Size, count: Int) -> (Int, Int) {
  cell = @cell_of(start)
  (cell, min(count, @cells.size - cell))
}

pub spec fn Ring.depth(self) -> Int { @cells.size }

// The buffered frame for a time from `played` until just before `written`.
pub spec fn Ring.frame_at(self, time: Int) -> Frame {
  cell = @head + (time - @played)
  @cells.get(if cell < @cells.size { cell } else { cell - @cells.size }) else silence
}

// Whether the ring is as it was before, apart from one write of each frame between two times.
pub spec fn Ring.is_written_only_at(self, before: Ring, start: Int, end: Int) -> Bool {
  @depth() == before.depth()
    and @margin == before.margin
    and @played == before.played
    and @written == max(before.written, end)
    and @work.frames == before.work.frames + end - start
    and every time in @played..before.written {
      start <= time < end or @frame_at(time) == before.frame_at(time)
    }
}
