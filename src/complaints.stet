// How mess turns into complaints. People look around once an hour, and their annoyance adds up.
import ./hours { Hour, hour_count, opening }
import ./square { Patch, patch_count }

pub const overlooked_mess = 3
pub const dropping_points = 2
pub const dropping_points_by_food = 4  // at a stall or a seat
const annoyance_per_complaint = 50

pub type Cause = crumbs | wrappers | droppings

// What's on a patch. `is_eating_place` is true at a stall or a seat.
pub data Mess { crumbs: Size, wrappers: Size, droppings: Size, is_eating_place: Bool }

fn Mess.weight(self, cause: Cause) -> Int {
  match cause {
    :crumbs => @crumbs
    :wrappers => @wrappers
    :droppings => @droppings
      * if @is_eating_place { dropping_points_by_food } else { dropping_points }
  }
}

pub fn Mess.points(self) -> Int { @weight(:crumbs) + @weight(:wrappers) + @weight(:droppings) }

// How far the mess goes beyond what people will overlook.
pub fn Mess.eyesore(self) -> Int { max(@points() - overlooked_mess, 0) }

// One day's complaints. Each is filed by its place, its hour and its main cause.
pub type Complaints {
  annoyance: [Int; patch_count],
  pub readonly by_patch_and_hour: [[Int; hour_count]; patch_count],
  pub readonly by_cause: [Int; Cause.all.size],
}

pub fn Complaints.new() -> Complaints {
  Complaints {
    annoyance: [0; patch_count],
    by_patch_and_hour: [[0; hour_count]; patch_count],
    by_cause: [0; Cause.all.size],
  }
}

pub fn Complaints.on(self, patch: Patch) -> Int { @by_patch_and_hour[patch].sum() }

pub fn Complaints.during(self, hour: Hour) -> Int {
  @by_patch_and_hour.sum(hours => hours[hour - opening])
}

pub fn Complaints.total(self) -> Int { @by_patch_and_hour.sum(hours => hours.sum()) }

pub fn Complaints.look_at(edit self, patch: Patch, hour: Hour, mess: Mess) {
  @annoyance[patch] += mess.eyesore() * square.footfall(patch)
  count = @annoyance[patch] / annoyance_per_complaint
  @annoyance[patch] %= annoyance_per_complaint

  cause = Cause.all.max_by(cause => mess.weight(cause)) else panic("there are causes")
  @by_patch_and_hour[patch][hour - opening] += count
  @by_cause[Int(cause)] += count
}
