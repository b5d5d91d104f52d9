// The stalls, where they stand, and the rubbish that their customers drop.
import random { Rng }
import ./hours { Hour, opening }
import ./litter { Scrap }
import ./square { Landmark, Patch }

// `trade` has a digit for each hour from opening, which says how busy the stall is.
pub table Stall | trader: Str  | first_pitch: Str | first_day: Int | edible: F64 | trade: Str {
  bakery        | "Mrs Okafor" | "C2"             | 0              | 0.9         | "698410002420"
  fruit         | "Old Tom"    | "C4"             | 0              | 0.6         | "013553111100"
  noodles       | "Mr Lin"     | "E4"             | 0              | 0.6         | "000028940013"
  flowers       | "Posy"       | "E2"             | 0              | 0.0         | "122111112221"
  chips         | "Big Sal"    | "E3"             | 8              | 0.6         | "000004510377"
  ices          | "Gino"       | "B3"             | 15             | 0.5         | "000011366520"
}

pub fn Stall.busyness(self, hour: Hour) -> Int { Int(@trade[hour - opening]) - Int('0') }

pub data Pitch { stall: Stall, patch: Patch }
pub data Rubbish { scrap: Scrap, patch: Patch }

pub type Market { pub readonly pitches: List<Pitch> = [] }
  // No two stalls stand on the same patch.
  claim every i in 0..@pitches.size, j in 0..i { @pitches[i].patch != @pitches[j].patch }

pub fn Market.new() -> Market { Market {} }

pub fn Market.stall_at(self, patch: Patch) -> Stall? {
  @pitches.first_where(pitch => pitch.patch == patch)?.stall
}

pub fn Market.is_free(self, patch: Patch) -> Bool {
  square.has_room_for_stall(patch) and @pitches.all(pitch => pitch.patch != patch)
}

pub fn Market.pitch_of(self, stall: Stall) -> Pitch? {
  @pitches.first_where(pitch => pitch.stall == stall)
}

pub fn Market.move(edit self, stall: Stall, to: Patch) {
  require @is_free(to)

  index = @pitches.find_where(pitch => pitch.stall == stall) else panic("the stall has arrived")
  @pitches[index].patch = to
}

// Sets up the stalls that are due on this day, each on the free patch nearest to its first choice.
pub fn Market.admit_new_stalls(edit self, day: Int) {
  for stall in Stall.all {
    if stall.first_day != day { continue }
    wanted = square.at(stall.first_pitch)
    patch = square.patches
        .filter(patch => @is_free(patch))
        .min_by(patch => square.distance(patch, wanted))
      else panic("there are more patches than stalls and landmarks")
    @pitches.push(Pitch { stall, patch })
  }
}

// Half of the customers eat at the stall. The rest wander a step, or carry their food to a seat.
fn where_dropped(pitch: Patch, edit rng: Rng) -> Patch {
  match rng.below(10) {
    0..=4 => pitch
    5..=7 => rng.choice(square.neighbours(pitch)) else panic("every patch has a neighbour")
    else => nearest_seat(pitch)
  }
}

fn nearest_seat(patch: Patch) -> Patch {
  Landmark.all
      .filter(mark => mark.seats)
      .map(mark => mark.patch())
      .min_by(seat => square.distance(seat, patch))
    else panic("the square has seats")
}

// What the customers throw away in a quarter of an hour. A busier pitch has more of them.
pub fn Market.rubbish(self, hour: Hour, crowd: F64, edit rng: Rng) -> List<Rubbish> {
  var pieces = List<Rubbish>()
  for pitch in @pitches {
    chance = crowd * F64(square.footfall(pitch.patch) + 3) / 16.0
    for _ in 0..2 * pitch.stall.busyness(hour) {
      if not rng.chance(chance) { continue }
      scrap: Scrap = if rng.chance(pitch.stall.edible) { :crumb } else { :wrapper }
      pieces.push(Rubbish { scrap, patch: where_dropped(pitch.patch, edit rng) })
    }
  }

  pieces
}
