// The yard's rings, in squares from its middle.

pub const lawn_radius = 7.4

// Each notch begins here, and a barrier that's pushed slides in from here.
pub const start_radius = 7.7

// The track is the paved ring round the lawn, which has the notches and their numbers.
pub const track_radius = 9.3

// The picture on Measure has a little room round the track.
pub const yard_width = 19.0
