// What each day brings: the crowds, the weather and the town's occasions.
import random { Rng }
import ./hours { Hour }
import ./square { Landmark }

// `crowd` scales the stalls' trade.
pub table Weekday | title: Str  | crowd: F64 {
  monday          | "Monday"    | 0.9
  tuesday         | "Tuesday"   | 0.9
  wednesday       | "Wednesday" | 1.0
  thursday        | "Thursday"  | 0.9
  friday          | "Friday"    | 1.1
  saturday        | "Saturday"  | 1.4
  sunday          | "Sunday"    | 0.7
}

pub table Weather | forecast: Str                                    | crowd: F64 {
  cloud           | "cloudy"                                         | 1.0
  sun             | "sunny, which will bring people out"             | 1.2
  rain            | "wet, which will wash off half of the droppings" | 0.7
}

// The town pays a bonus if the venue is presentable when the occasion begins.
pub table Occasion | title: Str               | venue: Landmark | hour: Hour | day: Int {
  wedding          | "the Pym wedding"        | :church         | 11         | 6
  luncheon         | "the mayor's luncheon"   | :cafe           | 14         | 12
  concert          | "the band concert"       | :tree           | 12         | 20
  judgement        | "the Tidy Towns judging" | :tower          | 15         | 27
}

pub data Conditions { weekday: Weekday, weather: Weather, occasion: Occasion? = none }

pub const ordinary_day = Conditions { weekday: :wednesday, weather: :cloud }

// Day 1 is a Monday.
pub fn draw_conditions(day: Int, edit rng: Rng) -> Conditions {
  weather: Weather = match rng.below(10) {
    0..=1 => :rain
    2..=4 => :sun
    else => :cloud
  }

  Conditions {
    weekday: Weekday.all[(day - 1).floor_mod(7)],
    weather,
    occasion: Occasion.all.first_where(occasion => occasion.day == day),
  }
}

pub fn Conditions.crowd(self) -> F64 { @weekday.crowd * @weather.crowd }

// The occasion that's on this day, or in the next three.
pub fn coming_occasion(day: Int) -> Occasion? {
  Occasion.all.first_where(occasion => day <= occasion.day <= day + 3)
}

test "the wedding is on the first Saturday, with three days' notice" {
  var rng = random.new(1)
  expect draw_conditions(6, edit rng)
    is Conditions { weekday: :saturday, occasion: some(:wedding), .. }
  expect [2, 3, 6, 7].map(day => coming_occasion(day) == :wedding) == [false, true, true, false]
}
