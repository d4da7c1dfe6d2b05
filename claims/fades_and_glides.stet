// Rules about fades and glides that hold of every player, whatever commands it has been given.
// Shares and levels are multiplied by steps(), so one step of a share is 1, and of a level is 100.
part of rewind

// A track plays on without a jump in its position or its share. It's only cut off, from more than
// one step, by running out of frames.
pub proof fn shares_move_smoothly(player: Player, number: Int, time: Int) {
  claim if player.voice_at(number, time) is some(was) {
    if player.voice_at(number, time + 1) is some(now) {
      -1 <= now.share - was.share <= 1
        and now.position == was.position + 1
        and identical(now.track, was.track)
    } else {
      was.share == 1 or was.position == was.track.frames.size - 1
    }
  }
}

pub proof fn volume_moves_smoothly(player: Player, time: Int) {
  require time >= player.first_changeable()
  claim -100 <= player.level_at(time) - player.level_at(time - 1) <= 100
}

// The shares add up to at most a whole, and each sample is within two steps of the exact sum.
pub proof fn mix_never_clips(player: Player, time: Int) {
  spec totals = player.totals_at(time)
  spec frame = player.planned_at(time)

  claim 0 <= totals.shares <= player.steps()
  claim is_mixed(frame.left, totals.left, player.level_at(time), player.steps())
  claim is_mixed(frame.right, totals.right, player.level_at(time), player.steps())

  shares_fit(player.timeline, time)
  blend_is_near(totals.left, totals.right, player.level_at(time), player.timeline.steps)
}

// Outside fades and glides, the sound is a track's own frame at the volume, or else silence.
pub proof fn steady_sound_is_exact(player: Player, number: Int, volume: Volume, time: Int) {
  claim if player.voice_at(number, time) is some(voice)
      and voice.share == player.steps()
      and player.level_at(time) == volume * player.steps() {
    player.planned_at(time) == voice.track.frames[voice.position].at_volume(volume)
  }

  claim player.has_sound_at(time) or player.planned_at(time) == silence

  heard_in_full(player.timeline, number, time)
  if not player.has_sound_at(time) { silent_without_tracks(player.timeline, time) }
}

// From the last mix on, whichever track's turn it is has the share that has risen since then. A
// track that hasn't been skipped is heard at no other time.
pub proof fn the_queue_rises(player: Player, number: Int, time: Int) {
  claim if time >= player.last_mix() and player.origin_at(time) is some(origin) {
    share = min(time - player.last_mix() + 1, player.steps())
    identical(
      player.voice_at(origin.number, time),
      some(Voice { track: origin.track, position: origin.position, share }),
    )
  }

  claim if number >= player.track_to_skip() and player.voice_at(number, time) is not none {
    player.origin_at(time)?.number == number
  }
}

// With no fade, a track is heard in full during its turn and at no other time, and the volume is
// the latest from the first frame that can be changed.
pub proof fn no_fade_is_a_cut(player: Player, number: Int, time: Int) {
  require player.steps() == 1
  claim player.has_sound_at(time) == (player.origin_at(time) is not none)
  claim if player.origin_at(time) is some(origin) and origin.number == number {
    identical(
      player.voice_at(number, time),
      some(Voice { track: origin.track, position: origin.position, share: 1 }),
    )
  } else {
    player.voice_at(number, time) is none
  }

  claim time < player.first_changeable() or player.level_at(time) == player.volume
}
