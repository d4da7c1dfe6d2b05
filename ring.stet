// The output ring, and the simulated speaker that drains it. Only this module can write to the
// ring, so the safety margin is enforced here.
//
// A time is a count of the frames that the speaker has played since it began.
//
//     played       first_changeable             written       limit
//       |-- margin --|------ may be redone ------|--- room ---|
import ./sound { Frame, Volume, copy_at_volume, silence }

pub type Ring {
  cells: List<Frame>,
  head: Size = 0,  // The cell that the speaker plays next.
  pub readonly margin: Size,
  pub readonly played: Int = 0,
  pub readonly written: Int = 0,
}

pub fn Ring.new(depth: Size, margin: Size) -> Ring {
  require depth >= 1

  Ring { cells: List.filled(depth, silence), margin }
}

pub fn Ring.buffered(self) -> Int { @written - @played }

// The time that the ring reaches when it's full.
pub fn Ring.limit(self) -> Int { @played + @cells.size }

// The margin protects only what has been written, since the rest would be written for the first
// time.
pub fn Ring.first_changeable(self) -> Int { @played + min(@margin, @buffered()) }

// Writes music from a time on, over what's there or after it.
pub fn Ring.write(edit self, start: Int, source: [Frame], volume: Volume) {
  require @first_changeable() <= start <= @written, source.size <= @limit() - start

  (cell, straight) = @locate(start, source.size)
  copy_at_volume(source[..straight], volume, edit @cells[cell..cell + straight])
  copy_at_volume(source[straight..], volume, edit @cells[..source.size - straight])
  @written = max(@written, start + source.size)
}

pub fn Ring.write_silence(edit self, start: Int, end: Int) {
  require @first_changeable() <= start <= @written, start <= end <= @limit()

  (cell, straight) = @locate(start, end - start)
  @cells[cell..cell + straight].fill(silence)
  @cells[..end - start - straight].fill(silence)
  @written = max(@written, end)
}

// Plays the next out.size frames, and returns how many of them were missing. Those are silent, and
// their time passes all the same.
pub fn Ring.play(edit self, edit out: [Frame]) -> Int {
  ready = min(out.size, @buffered())
  (cell, straight) = @locate(@played, ready)
  out[..straight].copy_from(@cells[cell..cell + straight])
  out[straight..ready].copy_from(@cells[..ready - straight])
  out[ready..].fill(silence)

  @head = @cell_of(@played + ready)
  @played += out.size
  @written = max(@written, @played)
  out.size - ready
}

fn Ring.cell_of(self, time: Int) -> Int {
  cell = @head + (time - @played)
  if cell < @cells.size { cell } else { cell - @cells.size }
}

// Returns the first cell of a run of frames, and how many of them come before the ring wraps.
fn Ring.locate(self, start: Int, count: Int) -> (Int, Int) {
  cell = @cell_of(start)
  (cell, min(count, @cells.size - cell))
}
