// The market day, which is played a quarter of an hour at a time.

pub const opening = 7
pub const closing = 19
pub const hour_count = closing - opening
pub const quarters = 4

// The hour that begins at this time on a 24-hour clock.
pub type Hour = Int where opening <= it < closing
