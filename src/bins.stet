// Bins catch rubbish before it reaches the ground, so what's in one never becomes a scrap.
import random { Rng }
import ./litter { Scrap }
import ./square { Patch, distance }
import ./stalls { Rubbish }

pub const capacity = 30

pub data Bin { patch: Patch, load: Int where 0 <= it <= capacity = 0, caught_today: Int = 0 }

pub type Bins { pub readonly all: List<Bin> }

pub fn Bins.new() -> Bins { Bins { all: [] } }

// Most people will take a step to bin a wrapper, but crumbs tend just to fall.
table chance_of_binning(scrap: Scrap) -> F64 {
  :wrapper => 0.8
  :crumb   => 0.25
}

pub spec fn Bins.places(self) -> [Patch] { @all.map(bin => bin.patch) }

pub spec fn Bins.caught_today(self) -> Int { @all.sum(bin => bin.caught_today) }

// Whether this bin has room, and every other with room is further away, or as near and listed
// later.
spec fn is_first_choice(bins: [Bin], chosen: Int, patch: Patch) -> Bool {
  steps = distance(bins[chosen].patch, patch)
  bins[chosen].load < capacity and every index, bin in bins {
    bin.load == capacity
      or distance(bin.patch, patch) > steps
      or (distance(bin.patch, patch) == steps and index >= chosen)
  }
}

// Returns true if the piece goes in the nearest bin that has room, on its patch or next to it.
pub fn Bins.collect(edit self, piece: Rubbish, edit rng: Rng) -> Bool {
  claim @caught_today() == (old self).caught_today() + if result { 1 } else { 0 }
  claim every index, bin in old @all {
    @all[index] == bin or is_first_choice(old @all, index, piece.patch)
  }

  nearest = nearest_with_room(@all, piece.patch) else return false
  if not rng.chance(chance_of_binning(piece.scrap)) { return false }

  @all[nearest].load += 1
  @all[nearest].caught_today += 1
  true
}

fn nearest_with_room(bins: [Bin], patch: Patch) -> Int? {
  index = try bins.find_min_by(bin => (bin.load == capacity, distance(bin.patch, patch)))
  if bins[index].load < capacity and distance(bins[index].patch, patch) <= 1 { index } else { none }
}

// A sweeper empties any bin that's on the patch being swept.
pub fn Bins.empty_at(edit self, patch: Patch) {
  claim @caught_today() == (old self).caught_today()

  for edit bin in @all {
    if bin.patch == patch { bin.load = 0 }
  }
}

// The town's dustcart empties every bin overnight, and leaves one on each of these patches.
pub fn Bins.next_day(edit self, places: [Patch]) {
  claim @caught_today() == 0

  @all = places.map(patch => Bin { patch })
}
