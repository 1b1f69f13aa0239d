// How many voices a ring holds.

// With fewer than three, a singer's two neighbors would be the same voice.
pub const fewest_voices = 3
pub const most_voices = 12
