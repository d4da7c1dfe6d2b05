// Rules about several calls, which are proved by making those calls. Nothing runs this file.
import ./rewind { Player, Report }

// Two presses, with nothing played between them, land on the same beat. From there the class hears
// the track after next from its start, or silence if there's no such track.
pub fn skip_twice(edit player: Player) -> (Report, Report) {
  spec first_number = (old player).track_to_skip()

  claim succeeds == (first_number + 2 <= (old player).queued_count())
  claim if succeeds { result.0.time == result.1.time }
  claim if succeeds {
    if player.origin_at(result.1.time) is some(origin) {
      origin.number == first_number + 2 and origin.position == 0
    } else {
      first_number + 2 == player.queued_count()
    }
  }

  first = player.skip()

  // The first skip brought the start of a track to its beat, and left no beat before it.
  prove player.is_beat(first.time)
  prove every time in player.first_changeable()..first.time { not player.is_beat(time) }
  (first, player.skip())
}
