// Rules about several calls, which are proved by making those calls. Nothing runs this file.
import ../rewind { Frame, Player, Report, Track, Volume }

// Two presses, with nothing played between them, land on the same beat. From there the class hears
// the track after next from where it enters, or silence if there's no such track.
pub fn skip_twice(edit player: Player) -> (Report, Report) {
  spec second_number = (old player).track_after((old player).track_to_skip())
  spec third_number = (old player).track_after(second_number)

  claim succeeds == (second_number < (old player).queued_count())
  claim if succeeds { result.0.time == result.1.time }
  claim if succeeds {
    if player.origin_at(result.1.time) is some(origin) {
      origin.number == third_number
        and origin.position == player.entry_of(origin.track, result.1.time)
    } else {
      third_number == player.queued_count()
    }
  }

  first = player.skip()

  // The first skip brought the start of a track to its beat, and left no beat before it.
  prove player.is_beat(first.time)
  prove every time in player.first_changeable()..first.time { not player.is_beat(time) }
  (first, player.skip())
}

pub type Call = enqueue(Track) | set_volume(Volume) | skip | remove(Int) | fill | play | inspect

// The player's `must` line allows any `panic` that's written out, so this says when they can't be
// reached.
pub fn call_without_panic(edit player: Player, take call: Call, edit out: [Frame]) {
  proved require is_within_limits(player, out.size)
  proved require if call is :enqueue(track) { is_within_limits(player, track.frames.size) }
  claim never panics

  make_call(edit player, call, edit out)
}

// Whatever calls follow, a track that's queued into silence is at the latest volume for as long as
// its first frame can be changed.
pub fn queue_into_silence(
  edit player: Player,
  take track: Track,
  calls: [Call],
  edit out: [Frame],
) {
  spec start = (old player).first_changeable()

  proved require player.is_in_silence()
  claim if (old track).sample_rate == player.sample_rate {
    player.first_changeable() > start or player.is_at_latest_volume()
  }

  player.enqueue(track)
  for call in calls {
    invariant player.first_changeable() >= start
    invariant player.first_changeable() > start or player.is_at_fresh_start()

    make_call(edit player, call, edit out)
  }
}

fn make_call(edit player: Player, take call: Call, edit out: [Frame]) {
  match call {
    :enqueue(track) => player.enqueue(track)
    :set_volume(volume) => player.set_volume(volume)
    :skip => player.skip()
    :remove(number) => player.remove(number)
    :fill => player.fill()
    :play => _ = player.play(edit out)
    :inspect => _ = (player.now(), player.buffered(), player.remaining(), player.stretches())
  }
}

// Whether a class is still far shorter than any count can hold, once some frames are added to it.
spec fn is_within_limits(player: Player, added: Int) -> Bool {
  length = player.now() + max(player.remaining(), player.depth()) + added
  length <= 36_000 * 365 * 24 * 3600 * player.sample_rate
    and length < 1 << 56
    and player.queued_count() < 1 << 56
}
