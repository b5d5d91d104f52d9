// One patch's day, hour by hour.
import ./complaints { Mess }
import ./litter { Tally }

// An hour's scraps, and the mess that people found when it ended.
pub data Entry { dropped: Size, eaten: Size, swept: Size, mess: Mess }

pub type Logbook {
  pub readonly left_over: Int,      // the scraps that were lying there at opening time
  pub readonly hours: List<Entry>,  // from opening
}

pub fn Logbook.new(left_over: Int) -> Logbook { Logbook { left_over, hours: [] } }

// The hour gets whatever is in the day's tally so far that no earlier hour has.
pub fn Logbook.end_hour(edit self, tally: Tally, mess: Mess) {
  @hours.push(Entry {
    dropped: tally.dropped - @hours.sum(entry => entry.dropped),
    eaten: tally.eaten - @hours.sum(entry => entry.eaten),
    swept: tally.swept - @hours.sum(entry => entry.swept),
    mess,
  })
}
