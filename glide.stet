// The volume at each time, as it moves to the latest value that was set.
import ./sound { Frame, Steps, Volume }

// A level is a volume times `steps`, so it's a whole number that moves by 100 each frame. The frame
// at `start` takes the first step from the level `from`.
pub type Glide {
  pub readonly steps: Steps,
  pub readonly start: Size,
  from: Int,
  pub readonly target: Volume,
}
  claim 0 <= @from <= 100 * @steps

// A volume that's there at once.
pub fn Glide.at_rest(steps: Steps, volume: Volume) -> Glide {
  claim result.steps == steps and result.target == volume and result.start == 0
  claim every time: Int { result.level_at(time) == volume * steps }

  Glide { steps, start: 0, from: volume * steps, target: volume }
}

// The glide that takes over at a time, from wherever this one has got to.
pub fn Glide.toward(self, target: Volume, start: Size) -> Glide {
  claim result.steps == @steps and result.target == target and result.start == start
  claim result.level_at(start - 1) == @level_at(start - 1)

  Glide { steps: @steps, start, from: @level_at(start - 1), target }
}

pub fn Glide.level_at(self, time: Int) -> Int {
  claim 0 <= result <= 100 * @steps

  if time < @start { return @from }
  if time - @start >= @steps { return @goal() }
  moved = 100 * (time - @start + 1)
  if @from < @goal() { min(@from + moved, @goal()) } else { max(@from - moved, @goal()) }
}

pub fn Glide.has_arrived(self, time: Int) -> Bool { @level_at(time) == @goal() }

// The first frame whose volume differs from that of the glide which this one took over from.
pub fn Glide.parts_from(self, earlier: Glide) -> Int {
  proved require earlier.steps == @steps and earlier.target != @target and earlier.start <= @start
  proved require earlier.level_at(@start - 1) == @level_at(@start - 1)
  claim @start <= result <= @start + @steps
  claim every time: Int {
    if time >= @start {
      (@level_at(time) == earlier.level_at(time)) == (time < result)
    }
  }

  // If they head the same way, they agree until one of them arrives.
  (distance, earlier_distance) = (@goal() - @from, earlier.goal() - @from)
  if distance.sign() != earlier_distance.sign() { return @start }
  @start + min(distance.abs(), earlier_distance.abs()) / 100
}

// Scales the frames that play from a time on.
pub fn Glide.scale(self, start: Size, edit frames: [Frame]) {
  claim every i in 0..frames.size { frames[i] == @scaled((old frames)[i], start + i) }

  for i in 0..frames.size { frames[i] = @scaled(frames[i], start + i) }
}

pub fn Glide.scaled(self, frame: Frame, time: Int) -> Frame {
  frame.at_level(@level_at(time), @steps)
}

fn Glide.goal(self) -> Int { @target * @steps }
