// What chance has in store for a day, whatever the keeper does: its weather and the traders' moods.
import random { Rng }
import ./calendar { Conditions }
import ./haggling { Firmness }
import ./stalls { Stall }

pub data Luck {
  firmness: List<Firmness>,  // for each stall, even one that hasn't come yet
  conditions: Conditions,
}

pub fn draw(day: Int, edit rng: Rng) -> Luck {
  firmness = Stall.all.map(_ => haggling.draw_firmness(edit rng))
  Luck { firmness, conditions: calendar.draw_conditions(day, edit rng) }
}

// For any day but the first, whose luck is drawn with the square's history.
pub fn on_later_day(seed: Int, day: Int) -> Luck {
  // The history uses stream 0, and a day's play uses stream `day`, as often as the orders make it.
  var rng = random.stream(seed, -day)
  draw(day, edit rng)
}
