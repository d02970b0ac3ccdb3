// The simulation and the sound share one clock, which counts the recording's samples.

pub const sample_rate = 48_000

// How long the bowls drift. A WAV file holds 4 GiB, which is a little over six hours.
pub type Seconds = Int where 1 <= it <= 21_600

// How the recording is meant to be played.
pub type Playback = once | looped
