// The two ways to play: one long drive, or rounds that each have a standing jam to read.

pub type Mode = drive | ice_jams
