// A deep playback buffer that answers commands at once, by remaking sound that hasn't played yet.

pub module

import ./sound
import ./track

pub type BadTrack = track.BadTrack
pub type Frame = sound.Frame
pub type SampleRate = sound.SampleRate
pub type Track = track.Track
pub type Volume = sound.Volume

pub const silence: sound.Frame = sound.silence
