// The keeper's contract with the town: what it pays, what things cost and how the job ends.
import ./orders { Orders }
import ./sweepers { Sweeper }

pub const season_days = 28
pub const first_purse = 150
pub const daily_fee = 80
pub const occasion_bonus = 25
pub const bin_rent = 3

// A day with this many complaints earns a warning, and too many in a row end the job.
pub const complaints_for_warning = 60
pub const warnings_for_dismissal = 3

pub type Ending = dismissed | season_over

pub fn wages(orders: Orders) -> Int {
  Sweeper.all.sum(sweeper => sweeper.wage * orders.crew.rota(sweeper).hours_worked())
}

pub fn rent(orders: Orders) -> Int { bin_rent * orders.bins.size }

// What a day of these orders costs, which has to be paid before the market opens.
pub fn daily_cost(orders: Orders) -> Int { wages(orders) + rent(orders) }

// The town docks a pound for each complaint.
pub fn pay(complaints: Size) -> Int {
  claim result == daily_fee - complaints or (result == 0 and complaints > daily_fee)

  // However bad the day, the town never sends a bill.
  claim 0 <= result <= daily_fee

  max(daily_fee - complaints, 0)
}

pub fn warnings_after(warnings: Int, complaints: Int) -> Int {
  if complaints >= complaints_for_warning { warnings + 1 } else { 0 }
}

pub fn ending(days_played: Int, warnings: Int) -> Ending? {
  if warnings >= warnings_for_dismissal { return :dismissed }
  if days_played >= season_days { :season_over } else { none }
}

// What the town thinks of a keeper who ends the season with this purse.
pub table verdict(purse: Int) -> Str {
  0..=149   => "You're poorer than you began. The pigeons consider you staff."
  150..=349 => "You scraped by. The town will keep you on, for want of applicants."
  350..=599 => "A sound season. The traders save you a bun."
  600..=799 => "A fine season. The square is on this year's postcard."
  else      => "The town votes you a statue. The pigeons have already found it."
}

expect warnings_after(2, 59) == 0 and warnings_after(2, 60) == 3
expect ending(27, 2) is none
expect ending(28, 2) == :season_over
expect ending(28, 3) == :dismissed
