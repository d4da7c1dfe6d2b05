// Mixes at their largest, with the longest fade at 48 kHz: many tracks that fade out at once, and a
// rise through a million tracks. Every frame is checked against the exact sum.
import rewind { Frame, Player, Settings, Track }

const rate = 48_000
const fade = 1_000_000
const margin = 960
const settings = Settings { sample_rate: rate, depth: 10 * rate, margin, fade, match_beats: true }

// The loudest samples that there are, so that a sum that's too large would show.
const loudest = Frame { left: 32_767, right: -32_768 }

fn loud_track(length: Size) -> Track { Track(rate, List.filled(length, loudest), []) }

// Follows a mix a frame at a time. The shares and the volume are multiplied by the fade.
type Listener {
  skips: List<Int>,
  fading: List<Int> = [],
  rise: Int = fade,
  volume: Int = 100 * fade,
  targets: List<(Int, Int)> = [(0, 100)],
  most_fading: Int = 0,
}

fn Listener.hear(edit self, frame: Frame, time: Int) {
  if @skips.has(time) {
    @fading.push(@rise)
    @rise = 0
  }

  for edit share in @fading { share -= 1 }
  @fading.retain(share => share > 0)
  @most_fading = max(@most_fading, @fading.size)
  @rise = min(@rise + 1, fade)

  target = @targets.last_where(change => change.0 <= time)?.1 else panic("one starts at 0")
  @volume += (target * fade - @volume).clamp(-100, 100)

  scale = 100 * fade * fade
  for (heard, source) in [(frame.left, loudest.left), (frame.right, loudest.right)] {
    error = Int(heard) * scale - Int(source) * (@fading.sum() + @rise) * @volume
    if error.abs() > 2 * scale { panic("wrong sound at {time}") }
  }
}

// Plays for two whole fades, with skips that land on the given times, and a glide that turns back.
// Returns the most tracks that were fading out at once.
fn play_mixes(take player: Player, take skips: List<Int>) -> Int {
  var listener = Listener { skips }, out = [rewind.silence; 1]
  for time in 0..2 * fade {
    if player.buffered() < rate { player.fill() }
    if listener.skips.has(time + margin) and player.skip().time != time + margin {
      panic("a late skip at {time}")
    }

    if time == 5 or time == fade / 4 {
      volume = if time == 5 { 0 } else { 100 }
      listener.targets.push((player.set_volume(volume).time, volume))
    }

    if player.play(edit out) != 0 { panic("a dropout at {time}") }
    listener.hear(out[0], time)
  }

  listener.most_fading
}

fn main() {
  // Each gap is less than half of the one before, so no track has faded by the last skip.
  var skips: List<Int> = [2 * margin], gap = fade * 2 / 5
  while gap > 1 {
    skips.push(skips[skips.size - 1] + gap)
    gap = gap * 2 / 5
  }

  var piled = Player(settings)
  song = loud_track(3 * fade)
  for _ in 0..=skips.size { piled.enqueue(song) }
  if play_mixes(piled, skips) != skips.size { panic("the fades didn't all overlap") }

  var crowded = Player(settings)
  blip = loud_track(2)
  crowded.enqueue(song)
  for _ in 0..1_000_000 { crowded.enqueue(blip) }
  if play_mixes(crowded, [2 * margin]) != 1 { panic("just the first track fades") }
}
