// One patch's day, hour by hour.
import ./complaints { Mess }
import ./litter { Tally }

// An hour's scraps, and the mess that people found when it ended.
pub data Entry { dropped: Size, eaten: Size, swept: Size, mess: Mess }

pub type Logbook {
  pub readonly left_over: Int,      // the scraps that were lying there at opening time
  pub readonly hours: List<Entry>,  // from opening
}
  // Each hour's scraps balance.
  claim every at, entry in @hours {
    @lying_after(at) + entry.dropped
      == entry.swept + entry.eaten + entry.mess.crumbs + entry.mess.wrappers
  }
  claim @left_over + @hours.sum(entry => entry.dropped)
    == @hours.sum(entry => entry.swept)
      + @hours.sum(entry => entry.eaten)
      + @lying_after(@hours.size)

// How many scraps were lying there when this many hours had passed.
spec fn Logbook.lying_after(self, hours: Int) -> Int {
  if @hours.get(hours - 1) is some(entry) {
    entry.mess.crumbs + entry.mess.wrappers
  } else {
    @left_over
  }
}

// Whether the hours add up to this tally.
pub spec fn Logbook.adds_up_to(self, tally: Tally) -> Bool {
  @left_over == tally.left_over
    and @hours.sum(entry => entry.dropped) == tally.dropped
    and @hours.sum(entry => entry.swept) == tally.swept
    and @hours.sum(entry => entry.eaten) == tally.eaten
    and @hours.last() is some(entry)
    and entry.mess.crumbs == tally.crumbs
    and entry.mess.wrappers == tally.wrappers
}

pub fn Logbook.new(left_over: Int) -> Logbook { Logbook { left_over, hours: [] } }

// The hour gets whatever is in the day's tally so far that no earlier hour has.
pub fn Logbook.end_hour(edit self, tally: Tally, mess: Mess) {
  proved require tally.left_over == @left_over
  proved require mess.crumbs == tally.crumbs and mess.wrappers == tally.wrappers

  claim @adds_up_to(tally) and @hours.last()?.mess == mess
  claim @hours.size == old @hours.size + 1 and (old @hours).is_prefix_of(@hours)

  @hours.push(Entry {
    dropped: tally.dropped - @hours.sum(entry => entry.dropped),
    eaten: tally.eaten - @hours.sum(entry => entry.eaten),
    swept: tally.swept - @hours.sum(entry => entry.swept),
    mess,
  })
}
