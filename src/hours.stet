// The market day, which is played a quarter of an hour at a time.

pub const opening = 7
pub const closing = 19
pub const hour_count = closing - opening
pub const quarters = 4

// The hour that begins at this time on a 24-hour clock.
pub type Hour = Int where opening <= it < closing

pub data Span { from: Hour, until: Int } where from < until <= closing

// Reads whole hours, such as "9-14".
pub fn parse_span(word: Str) -> Span? {
  (first, some(second)) = word.cut('-') else return none
  from = try Hour.of(try first.parse_digits(10))
  until = try second.parse_digits(10)
  if from < until <= closing { Span { from, until } } else { none }
}

// How many quarters of an hour the market has been open when the clock strikes this hour.
pub fn quarters_before(hour: Int) -> Int { (hour - opening) * quarters }

pub data Time { hour: Hour, quarter: Int where 0 <= it < quarters }

pub fn Time.quarters_since_opening(self) -> Int { quarters_before(@hour) + @quarter }
