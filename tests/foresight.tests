// Compares the player with a renderer that's told every command's effective time in advance. That
// one goes a frame at a time from the very start, and has no ring and nothing to take back.
import random
import rewind { Frame, Player, Report, Settings, Track, Volume }

type Count = Int where 0 <= it <= 16

// At the lowest rates a song may have over two seconds with no beat, and at 1000 it never does.
const rates = [1, 2, 4, 1000]

// Each bit of beat_bits says whether that frame is a beat.
data Song { last_frame: Count, beat_bits: u32 }

fn Song.has_beat_at(self, position: Int) -> Bool { ((@beat_bits >> position) & 1) == 1 }

fn Song.beats(self) -> List<Int> {
  List.filled_by(@last_frame + 1, i => i).filter(position => @has_beat_at(position))
}

data Queued { song: Song, from: Int, cut_at: Int? = none }
data Origin { number: Int, position: Int, volume: Int }

// Levels are multiples of 100, so that every percentage of one is exact.
fn Origin.frame(self) -> Frame {
  level = (@number * 17 + @position) % 327 + 1
  Frame { left: i16(level * @volume), right: i16((level - 328) * @volume) }
}

// Everything that's known in advance.
data Script { queue: List<Queued> = [], volumes: List<(Int, Int)> = [] }

// Where each frame comes from, until the music is over and at least as far as `until`.
fn Script.origins(self, until: Int) -> List<Origin?> {
  var origins = List<Origin?>(), number = 0, position = 0
  while origins.size <= until or number < @queue.size {
    time = origins.size
    if number == @queue.size or time < @queue[number].from {
      origins.push(none)
    } else if position > @queue[number].song.last_frame or @queue[number].cut_at == time {
      (number, position) = (number + 1, 0)
    } else {
      volume = @volumes.last_where(change => change.0 <= time)?.1 else 100
      origins.push(Origin { number, position, volume })
      position += 1
    }
  }

  origins + [none]
}

// Whether a skip may land on a frame. Silence is where the last track ends.
fn Script.is_beat(self, origin: Origin?, rate: Int) -> Bool {
  Origin { number, position, .. } = origin else return true
  song = @queue[number].song
  var next = position
  while next <= song.last_frame and not song.has_beat_at(next) { next += 1 }
  position == 0 or next == position or next - position > 2 * rate or song.beats().is_empty()
}

type Step = enqueue(Song) | set_volume(Volume) | skip | fill | play(Count)

data Class {
  settings: Settings,
  player: Player,
  script: Script = Script {},
  written: Int = 0,
  heard: List<Frame?> = [],  // A frame that was lost to a stall is none.
}

fn Class.origins(self) -> List<Origin?> { @script.origins(@written) }

fn Class.run(edit self, step: Step) {
  now = @heard.size
  rate = @settings.sample_rate
  earliest = min(now + @settings.margin, @written)
  before = @origins()

  match step {
    :enqueue(song) => {
      number = @script.queue.size
      frames = List.filled_by(
        song.last_frame + 1,
        position => Origin { number, position, volume: 100 }.frame(),
      )

      report = @player.enqueue(Track.new(rate, frames, song.beats()))
      @script.queue.push(Queued { song, from: earliest })
      start = @origins().find_where(origin => origin?.number == number) else panic("it plays")
      @check(report, start, before)
    }
    :set_volume(volume) => {
      report = @player.set_volume(volume)
      @script.volumes.push((earliest, volume))
      @check(report, earliest, before)
    }
    :skip => {
      var number = before[earliest]?.number else @script.queue.size, beat = earliest
      while @script.queue.get(number) is some(queued) and queued.cut_at is not none { number += 1 }
      while not @script.is_beat(before[beat], rate) { beat += 1 }
      if number == @script.queue.size {
        expect @player.skip() fails rewind.NothingToSkip {}
      } else {
        report = @player.skip()
        @script.queue[number].cut_at = beat
        @check(report, beat, before)
        expect report.delay_frames <= @settings.margin + 2 * rate
      }
    }
    :fill => {
      expect @player.fill() == now + @settings.depth - @written
      @written = now + @settings.depth
    }
    :play(count) => {
      var out = List.filled(count, Frame { left: 7, right: 7 })
      expect @player.play(edit out) == max(now + count - @written, 0)
      for i, frame in out {
        if now + i >= @written { expect frame == Frame { left: 0, right: 0 } }
        @heard.push(if now + i < @written { frame } else { none })
      }

      @written = max(@written, now + count)
    }
  }
}

// A report has the command's true time, and counts just the buffered frames that it changed.
fn Class.check(self, report: Report, time: Int, before: [Origin?]) {
  after = @origins()
  delay_frames = time - @heard.size
  delay = 1s * delay_frames / @settings.sample_rate
  redone = List.filled_by(@written, t => before[t] != after[t]).count(is_changed => is_changed)
  expect report == Report { time, delay_frames, delay, redone }
}

fn Class.check_buffer(self) {
  expect @player.now() == @heard.size and @player.buffered() == @written - @heard.size

  origins = @origins()
  var listed = List<(Int, Int, Int)>(), expected = List<(Int, Int, Int)>()
  for stretch in @player.stretches() {
    for t in stretch.start..stretch.end {
      listed.push((t, stretch.track_number, stretch.position + t - stretch.start))
    }
  }

  for t in @heard.size..@written {
    if origins[t] is some(origin) { expected.push((t, origin.number, origin.position)) }
  }

  expect listed == expected
}

fn check_class(sample_rate: Int, depth: Int, margin: Int, steps: [Step]) {
  settings = Settings { sample_rate, depth, margin }
  var class = Class { settings, player: Player(settings) }
  for step in steps {
    class.run(step)
    class.check_buffer()
  }

  // Play on until every command has been heard.
  while class.heard.size < class.script.origins(0).size {
    class.run(:fill)
    class.run(:play(min(depth, 16)))
  }

  origins = class.origins()
  for time, heard in class.heard {
    if heard is some(frame) {
      expect frame == (origins[time].map(origin => origin.frame()) else Frame { left: 0, right: 0 })
    }
  }
}

test "any steps sound as if they were known in advance" (
  extra_depth: Count,
  margin: Count,
  steps: List<Step>,
) {
  for rate in rates { check_class(rate, extra_depth + 1, margin, steps) }
}

// Generated lists seldom keep music in the ring for long, and this mix of steps does.
test "a busy class sounds as if it was known in advance" (seed: u32) {
  var rng = random.new(seed), steps = List<Step>()
  for _ in 0..60 {
    beat_bits = u32(rng.below(1 << 17) & rng.below(1 << 17))
    steps.push(match rng.below(12) {
      0..=1 => :enqueue(Song { last_frame: rng.below(17), beat_bits })
      2..=3 => :set_volume(rng.below(5) * 25)
      4..=5 => :skip
      6..=8 => :fill
      else => :play(rng.below(5))
    })
  }

  (depth, margin) = (1 + rng.below(24), rng.below(5))
  for rate in rates { check_class(rate, depth, margin, steps) }
}
