// Compares the player with a renderer that's told every command's effective time in advance. That
// one goes a frame at a time from the very start, and has no ring and nothing to take back.
import random
import rewind { Frame, Player, Report, Settings, Track, Volume }
import ../helpers { refusal, stale_frames }

type Count = Int where 0 <= it <= 16

// At the lowest rates a song may have over two seconds with no beat, and at 1000 it never does.
const rates = [1, 2, 4, 1000]

// Each bit of beat_bits says whether that frame is a beat.
data Song { last_frame: Count, beat_bits: u32 }

fn Song.has_beat_at(self, position: Int) -> Bool { ((@beat_bits >> position) & 1) == 1 }

fn Song.beats(self) -> List<Int> {
  List.filled_by(@last_frame + 1, i => i).filter(position => @has_beat_at(position))
}

data Queued {
  song: Song,
  from: Int,
  is_into_silence: Bool,
  cut_at: Int? = none,
  is_removed: Bool = false,
}

fn Queued.is_gone(self) -> Bool { @cut_at is not none or @is_removed }

data Origin { number: Int, position: Int }

// Levels are multiples of 100, so that every percentage of one is exact.
fn Origin.frame(self) -> Frame {
  level = (@number * 17 + @position) % 327 + 1
  Frame { left: i16(level * 100), right: i16((level - 328) * 100) }
}

data VolumeChange { time: Int, volume: Int, is_at_once: Bool }

data Voice { origin: Origin, share: Int }

// The volume and the shares are multiplied by the fade, so that they're whole numbers.
data Instant {
  origin: Origin?,      // The track whose turn it is.
  voices: List<Voice>,  // Every track that sounds, in queue order.
  volume: Int,
  is_gliding: Bool,
}

fn Instant.is_silent(self) -> Bool { @voices.is_empty() }

// When a track's turn begins, if it has one.
fn start_of(number: Int, instants: [Instant]) -> Int? {
  instants.find_where(instant => instant.origin?.number == number)
}

// Everything that's known in advance.
data Script {
  rate: Int,
  fade: Int,
  match_beats: Bool,
  queue: List<Queued> = [],
  volumes: List<VolumeChange> = [],
}

fn Script.latest_volume(self) -> Int { @volumes.last()?.volume else 100 }

fn Script.has_frame(self, origin: Origin) -> Bool {
  origin.position <= @queue[origin.number].song.last_frame
}

// What each frame is made of, until the music is over and at least as far as `until`.
fn Script.instants(self, until: Int) -> List<Instant> {
  var instants = List<Instant>(), number = 0, position = 0, has_started = false
  var volume = 100 * @fade, target = volume, rise = @fade, fading = List<Voice>()
  while instants.size <= until or number < @queue.size or not fading.is_empty() {
    time = instants.size
    var is_mix = false
    while @queue.get(number) is some(queued) and time >= queued.from {
      is_over = queued.is_removed or not @has_frame(Origin { number, position })
      if not is_over and queued.cut_at != time { break }
      if has_started and not is_over {
        fading.push(Voice { origin: Origin { number, position }, share: rise })
        (rise, is_mix) = (0, true)
      }

      (number, position, has_started) = (number + 1, 0, false)
    }

    rise = min(rise + 1, @fade)
    for edit voice in fading { voice.share -= 1 }
    fading.retain(voice => voice.share > 0 and @has_frame(voice.origin))
    var voices = copy fading, origin: Origin? = none
    for edit voice in fading { voice.origin.position += 1 }

    if number < @queue.size and time >= @queue[number].from {
      if is_mix and @match_beats {
        position = @queue[number].song.beats().first_where(beat => beat <= 2 * @rate) else 0
      }

      origin = Origin { number, position }
      voices.push(Voice { origin: Origin { number, position }, share: rise })
      (position, has_started) = (position + 1, true)
    }

    for change in @volumes {
      if change.time != time { continue }
      target = change.volume * @fade
      if change.is_at_once { volume = target }
    }

    volume += (target - volume).clamp(-100, 100)
    instants.push(Instant { origin, voices, volume, is_gliding: volume != target })
  }

  instants
}

// A sample is exact outside fades and glides, and within two steps otherwise.
fn Script.check_sound(self, frame: Frame, instant: Instant) {
  left = instant.voices.sum(voice => voice.origin.frame().left * voice.share)
  right = instant.voices.sum(voice => voice.origin.frame().right * voice.share)
  scale = 100 * @fade * @fade
  is_fading = instant.voices.any(voice => voice.share < @fade)
  tolerance = if is_fading or instant.is_gliding { 2 * scale } else { 0 }
  expect (frame.left * scale - left * instant.volume).abs() <= tolerance
  expect (frame.right * scale - right * instant.volume).abs() <= tolerance
  expect instant.voices.sum(voice => voice.share) <= @fade
}

// Whether a command has affected a frame.
fn Instant.differs_from(self, other: Instant) -> Bool {
  @voices != other.voices or (not @is_silent() and @volume != other.volume)
}

// However commands overlap, nothing moves by more than one step while a track sounds.
fn check_smooth(earlier: Instant, later: Instant) {
  for was in earlier.voices {
    now = later.voices.first_where(voice => voice.origin.number == was.origin.number) else continue
    expect (now.share - was.share).abs() <= 1 and (later.volume - earlier.volume).abs() <= 100
  }
}

// Whether a skip may land on a frame. Silence is where the last track ends.
fn Script.is_beat(self, origin: Origin?) -> Bool {
  Origin { number, position } = origin else return true
  song = @queue[number].song
  var next = position
  while next <= song.last_frame and not song.has_beat_at(next) { next += 1 }
  position == 0 or next == position or next - position > 2 * @rate or song.beats().is_empty()
}

// A removal counts back from the next number to be given, so it may name no track.
type Step = enqueue(Song) | set_volume(Volume) | skip | remove(Count) | fill | play(Count)

data Class {
  settings: Settings,
  player: Player,
  script: Script,
  written: Int = 0,
  heard: List<Frame?> = [],  // A frame that was lost to a stall is none.
}

// It goes far enough for a glide to finish.
fn Class.instants(self) -> List<Instant> { @script.instants(@written + @script.fade) }

fn Class.now(self) -> Int { @heard.size }

fn Class.first_changeable(self) -> Int { min(@now() + @settings.margin, @written) }

// Makes a call on the player, adds it to the script, and checks the player's answer.
fn Class.run(edit self, step: Step) {
  match step {
    :enqueue(song) => @enqueue(song)
    :set_volume(volume) => @set_volume(volume)
    :skip => @skip()
    :remove(back) => @remove(@script.queue.size - back)
    :fill => @fill()
    :play(count) => @play(count)
  }
}

fn Class.enqueue(edit self, song: Song) {
  before = @instants()
  is_into_silence = before[@first_changeable()].is_silent()
  number = @script.queue.size
  frames = List.filled_by(song.last_frame + 1, position => Origin { number, position }.frame())

  report = @player.enqueue(Track.new(@settings.sample_rate, frames, song.beats()))
  @script.queue.push(Queued { song, from: @first_changeable(), is_into_silence })
  if is_into_silence {
    volume = @script.latest_volume()
    @script.volumes.push(VolumeChange { time: @first_changeable(), volume, is_at_once: true })
  }

  @check(report, start_of(number, @instants()) else panic("it plays"), before)
}

fn Class.set_volume(edit self, volume: Volume) {
  before = @instants()
  report = @player.set_volume(volume)
  var time = @first_changeable()
  if volume != @script.latest_volume() {
    is_at_once = time == 0
      or before[time].is_silent()
      or @script.queue.any(queued => queued.is_into_silence and queued.from == time)
    @script.volumes.push(VolumeChange { time, volume, is_at_once })
    after = @instants()
    while not is_at_once and after[time].volume == before[time].volume { time += 1 }
  }

  @check(report, time, before)
}

fn Class.skip(edit self) {
  before = @instants()
  var number = before[@first_changeable()].origin?.number else @script.queue.size
  while @script.queue.get(number) is some(queued) and queued.is_gone() { number += 1 }
  if number == @script.queue.size {
    expect @player.skip() fails rewind.NothingToSkip {}
    return
  }

  var beat = @first_changeable()
  while not @script.is_beat(before[beat].origin) { beat += 1 }
  report = @player.skip()
  @script.queue[number].cut_at = beat
  @check(report, beat, before)
  expect report.delay_frames <= @settings.margin + 2 * @settings.sample_rate
}

fn Class.remove(edit self, number: Int) {
  before = @instants()
  start = start_of(number, before)
  if start is some(time) and time >= @first_changeable() and not @script.queue[number].is_gone() {
    report = @player.remove(number)
    @script.queue[number].is_removed = true
    @check(report, time, before)
  } else {
    expect refusal(edit @player, number)
      == "track {number} isn't in the queue, or it's too late to remove it"
  }
}

fn Class.fill(edit self) {
  expect @player.fill() == @now() + @settings.depth - @written
  @written = @now() + @settings.depth
}

fn Class.play(edit self, count: Count) {
  now = @now()
  var out = stale_frames(count)
  expect @player.play(edit out) == max(now + count - @written, 0)
  for i, frame in out {
    if now + i >= @written { expect frame == Frame { left: 0, right: 0 } }
    @heard.push(if now + i < @written { frame } else { none })
  }

  @written = max(@written, now + count)
}

// A report has the command's true time, and counts just the buffered frames that it changed.
fn Class.check(self, report: Report, time: Int, before: [Instant]) {
  after = @instants()
  delay_frames = time - @now()
  delay = 1s * delay_frames / @settings.sample_rate
  redone =
    List.filled_by(@written, t => after[t].differs_from(before[t])).count(is_changed => is_changed)
  expect report == Report { time, delay_frames, delay, redone }
}

fn Class.check_buffer(self) {
  expect @player.now() == @now() and @player.buffered() == @written - @now()

  instants = @instants()
  var listed = List<(Int, Int, Int)>(), expected = List<(Int, Int, Int)>()
  for stretch in @player.stretches() {
    for t in stretch.start..stretch.end {
      listed.push((t, stretch.track_number, stretch.position + t - stretch.start))
    }
  }

  for t in @now()..@written {
    for voice in instants[t].voices {
      expected.push((t, voice.origin.number, voice.origin.position))
    }
  }

  expect listed == expected.sorted_by(entry => entry.1)

  sound_end = (instants.find_last_where(instant => not instant.is_silent()) else -1) + 1
  expect @player.remaining() == max(sound_end - @now(), 0)
}

fn check_class(settings: Settings, steps: [Step]) {
  script = Script {
    rate: settings.sample_rate,
    fade: max(settings.fade, 1),
    match_beats: settings.match_beats,
  }

  var class = Class { settings, player: Player(settings), script }
  for step in steps {
    class.run(step)
    class.check_buffer()
  }

  // Play on until every command has been heard.
  while class.now() < class.script.instants(0).size {
    class.run(:fill)
    class.run(:play(min(settings.depth, 16)))
  }

  instants = class.instants()
  for time, heard in class.heard {
    if heard is some(frame) { class.script.check_sound(frame, instants[time]) }
    check_smooth(instants[time], instants[time + 1])
  }
}

// Runs a class at each rate with no optional settings, and again with them.
fn check_classes(depth: Int, margin: Int, fade: Int, steps: [Step]) {
  for sample_rate in rates {
    check_class(Settings { sample_rate, depth, margin }, steps)
    for match_beats in [false, true] {
      check_class(Settings { sample_rate, depth, margin, fade, match_beats }, steps)
    }
  }
}

test "any steps sound as if they were known in advance" (
  extra_depth: Count,
  margin: Count,
  fade: Count,
  steps: List<Step>,
) {
  set_time_limit(120s)
  check_classes(extra_depth + 1, margin, fade, steps)
}

// Generated lists seldom keep music in the ring for long, and this mix of steps does.
fn busy_step(edit rng: random.Rng) -> Step {
  match rng.below(12) {
    0..=1 => :enqueue(random_song(edit rng))
    2..=3 => :set_volume(rng.below(5) * 25)
    4..=5 => :skip
    6..=8 => :fill
    else => :play(rng.below(5))
  }
}

// This mix queues more, so that there's often a track to remove and another behind it.
fn busy_step_with_removals(edit rng: random.Rng) -> Step {
  match rng.below(8) {
    0 => :enqueue(random_song(edit rng))
    1..=2 => :remove(rng.below(6))
    else => busy_step(edit rng)
  }
}

fn random_song(edit rng: random.Rng) -> Song {
  beat_bits = u32(rng.below(1 << 17) & rng.below(1 << 17))
  Song { last_frame: rng.below(17), beat_bits }
}

fn check_busy_classes(seed: u32, next_step: fn(edit random.Rng) -> Step) {
  var rng = random.new(seed), steps = List<Step>()
  for _ in 0..60 { steps.push(next_step(edit rng)) }

  (depth, margin) = (1 + rng.below(24), rng.below(5))
  check_classes(depth, margin, rng.below(25), steps)
}

test "a busy class sounds as if it was known in advance" (seed: u32) {
  set_time_limit(120s)
  check_busy_classes(seed, busy_step)
}

test "a busy class sounds as if its removed tracks had never been queued" (seed: u32) {
  set_time_limit(120s)
  check_busy_classes(seed, busy_step_with_removals)
}
