// Accounts for every scrap. Only this module can change the counts, and each change moves scraps
// from one count to another.
import ./square { Patch, patch_count }

// Crumbs are edible, and wrappers aren't.
pub type Scrap = crumb | wrapper

// One day's account of the scraps on a patch, or on several patches together.
pub type Tally {
  pub readonly left_over: Int = 0,  // from the days before
  pub readonly dropped: Int = 0,
  pub readonly swept: Int = 0,
  pub readonly eaten: Int = 0,
  pub readonly crumbs: Int = 0,
  pub readonly wrappers: Int = 0,
}
  // Each scrap is swept, eaten or still lying there, and is never counted twice.
  claim @left_over + @dropped == @swept + @eaten + @crumbs + @wrappers
  claim @left_over >= 0 and @dropped >= 0 and @swept >= 0 and @eaten >= 0
  claim @crumbs >= 0 and @wrappers >= 0

pub fn Tally.lying(self) -> Int { @crumbs + @wrappers }

pub fn Tally.add(edit self, scrap: Scrap) {
  claim @dropped == old @dropped + 1
  claim @crumbs == old @crumbs + if scrap == :crumb { 1 } else { 0 }
  claim @left_over == old @left_over and @swept == old @swept and @eaten == old @eaten

  @dropped += 1
  match scrap {
    :crumb => @crumbs += 1
    :wrapper => @wrappers += 1
  }
}

// Sweeps up to `most` scraps, and returns how many. Wrappers go first, since no bird will take
// them.
pub fn Tally.sweep(edit self, most: Size) -> Int {
  claim result == min(most, old @crumbs + old @wrappers)
  claim @swept == old @swept + result
  claim @left_over == old @left_over and @dropped == old @dropped and @eaten == old @eaten

  wrappers = min(most, @wrappers)
  crumbs = min(most - wrappers, @crumbs)
  @wrappers -= wrappers
  @crumbs -= crumbs
  @swept += wrappers + crumbs
  wrappers + crumbs
}

// Eats up to `most` crumbs, and returns how many.
pub fn Tally.peck(edit self, most: Size) -> Int {
  claim result == min(most, old @crumbs)
  claim @eaten == old @eaten + result
  claim @wrappers == old @wrappers
  claim @left_over == old @left_over and @dropped == old @dropped and @swept == old @swept

  bites = min(most, @crumbs)
  @crumbs -= bites
  @eaten += bites
  bites
}

// Whether this many crumbs have been eaten since `before`, and nothing else has happened.
pub spec fn Tally.is_pecked(self, before: Tally, bites: Int) -> Bool {
  bites >= 0
    and @eaten == before.eaten + bites
    and @crumbs == before.crumbs - bites
    and @wrappers == before.wrappers
    and @left_over == before.left_over
    and @dropped == before.dropped
    and @swept == before.swept
}

// Opens a new day's account. Nothing vanishes overnight.
pub fn Tally.next_day(self) -> Tally {
  claim result.crumbs == @crumbs and result.wrappers == @wrappers
  claim result.dropped == 0 and result.swept == 0 and result.eaten == 0

  Tally { left_over: @lying(), crumbs: @crumbs, wrappers: @wrappers }
}

pub type Ground = [Tally; patch_count]

pub fn clean_ground() -> Ground { [Tally {}; patch_count] }

pub spec fn dropped_on(ground: Ground) -> Int { ground.sum(tally => tally.dropped) }

pub fn total(tallies: [Tally]) -> Tally {
  claim result.left_over == tallies.sum(tally => tally.left_over)
  claim result.dropped == tallies.sum(tally => tally.dropped)
  claim result.swept == tallies.sum(tally => tally.swept)
  claim result.eaten == tallies.sum(tally => tally.eaten)
  claim result.crumbs == tallies.sum(tally => tally.crumbs)
  claim result.wrappers == tallies.sum(tally => tally.wrappers)

  Tally {
    left_over: tallies.sum(tally => tally.left_over),
    dropped: tallies.sum(tally => tally.dropped),
    swept: tallies.sum(tally => tally.swept),
    eaten: tallies.sum(tally => tally.eaten),
    crumbs: tallies.sum(tally => tally.crumbs),
    wrappers: tallies.sum(tally => tally.wrappers),
  }
}
