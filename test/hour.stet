// Plays an hour's class at its real size, with long stalls and commands in the middle of them, and
// checks every frame against the times that the commands reported.
import rewind { Frame, Player, Settings, Track }

const rate = 48_000
const margin = rate / 50
const block_size = 441  // It doesn't divide the ring, so blocks wrap at many places.
const song_length = 200 * rate + 1
const song_count = 5

// Only 128 has a whole number of frames in a beat.
const beats_per_minute = [128, 140, 174, 128, 140]

// A skip comes some 76 seconds into a song, which is near the end of just one of these intros.
const first_beats = [0, 0, 0, 77 * rate, 100 * rate]

fn frame_of(song: Int, position: Int) -> Frame {
  Frame { left: i16.wrap(position), right: i16(position / 1000 + song * 5000) }
}

// The first beat at or after a position. It's worked out in whole numbers, unlike the track's own.
fn next_beat(song: Int, position: Int) -> Int {
  tempo = beats_per_minute[song]
  var count = 0
  loop {
    beat = min(first_beats[song] + (2 * count * 60 * rate + tempo) / (2 * tempo), song_length)
    if beat - position > 2 * rate { return position }
    if beat >= position { return beat }
    count += 1
  }
}

// Follows the music a frame at a time, knowing when each command takes effect.
type Listener {
  time: Int = 0,
  song: Int = 0,
  position: Int = 0,
  volume: Int = 100,
  next_volume: (Int, Int)? = none,
  next_skip: Int? = none,
}

fn Listener.hear(edit self, frame: Frame) {
  if @next_volume is some((time, volume)) and time == @time { @volume = volume }
  if @next_skip == @time or @position == song_length {
    if next_beat(@song, @position) != @position { panic("off the beat at {@time}") }
    (@song, @position) = ((@song + 1) % song_count, 0)
  }

  if frame != frame_of(@song, @position).at_volume(@volume) { panic("wrong sound at {@time}") }
  @position += 1
  @time += 1
}

// How long a skip has to wait for the first beat beyond the margin.
fn Listener.skip_delay(self) -> Int {
  if @position + margin >= song_length { panic("this class never skips as a song ends") }
  next_beat(@song, @position + margin) - @position
}

fn song_of(song: Int) -> Track {
  frames = List.filled_by(song_length, i => frame_of(song, i))
  Track.with_tempo(rate, frames, F64(beats_per_minute[song]), first_beats[song])
}

fn main() {
  songs = List.filled_by(song_count, song => song_of(song))
  var player = Player(Settings { sample_rate: rate, depth: 10 * rate, margin })
  for number in 0..10_000 { player.enqueue(songs[number % song_count]) }

  var listener = Listener {}, block = [rewind.silence; block_size]
  for turn in 0..3600 * rate / block_size {
    // The app is stalled for nine seconds in every eighteen.
    if turn % 2000 < 1020 { player.fill() }

    if turn % 30_011 == 7 {
      report = player.skip()
      if report.delay_frames != listener.skip_delay() { panic("not the first beat: {report}") }
      listener.next_skip = listener.time + report.delay_frames
    }

    if turn % 307 == 7 {
      report = player.set_volume(turn % 101)
      if report.delay != 20ms { panic("late volume: {report}") }
      listener.next_volume = (listener.time + report.delay_frames, turn % 101)
    }

    if player.play(edit block) != 0 { panic("a dropout at {listener.time}") }
    for frame in block { listener.hear(frame) }
  }
}
