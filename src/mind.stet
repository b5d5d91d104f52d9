// What one pigeon remembers, and how it chooses where to go. This module knows nothing of stalls,
// sweepers or litter, so a bird can't act on anything that it hasn't lived through or seen.
import random { Rng }
import ./hours { Hour, closing, hour_count, opening }
import ./square { Patch, distance, patch_count }

pub const full_strength = 1000
const faint = 40                   // A weaker memory isn't worth a flight.
const setbacks_before_roaming = 2  // in one hour

// These compete with the strengths of memories.
const pull_of_perch = 200
const pull_of_companion = 40
const pull_per_crumb_in_companion = 20

pub type Strength = Int where 0 <= it <= full_strength
pub type Setback = found_nothing | shooed

// Another bird, as it looks from here. `crop` is how many crumbs it has in it.
pub data Sighting { bird: Int, patch: Patch, is_eating: Bool, crop: Size }

pub type Reason = remembers_meal | follows(bird: Int) | waits_near(meal: Patch) | roams | rests

pub data Choice { patch: Patch, reason: Reason }

pub fn Choice.is_perch(self) -> Bool { @reason is :waits_near(_) | :roams | :rests }

pub type Mind {
  meals: [[Strength; patch_count]; hour_count],
  pub readonly perches: List<Patch>,
  tried: List<Patch> = [],  // places that have let the bird down during this hour
} where perches.size > 0
  claim every perch in @perches { square.is_perch(perch) }

pub fn Mind.new(home: Patch) -> Mind {
  require square.is_perch(home)

  Mind { meals: [[0; patch_count]; hour_count], perches: [home] }
}

// How strongly the bird expects food at this place and hour.
pub fn Mind.expects(self, patch: Patch, hour: Hour) -> Strength { @meals[hour - opening][patch] }

// Remembers the patch if it has a perch.
pub fn Mind.learn_perch(edit self, patch: Patch) {
  if square.is_perch(patch) { @perches.push_unique(patch) }
}

// The least that a memory can have fallen to by closing time, in fifths, when the hour is `now`.
// It can only be marked down during its own hour, and only once.
spec fn Mind.safe_fifths(self, patch: Patch, hour: Hour, now: Int) -> Int {
  is_safe = hour < now or (hour == now and @tried.has(patch))
  @expects(patch, hour) * if is_safe { 5 } else { 4 }
}

// Whether all that was safe in the hour `then` is still safe in the hour `now`.
pub spec fn Mind.is_as_safe_as(self, before: Mind, then: Int, now: Int) -> Bool {
  every patch: Patch, hour: Hour {
    @safe_fifths(patch, hour, now) >= before.safe_fifths(patch, hour, then)
  }
}

pub fn Mind.begin_hour(edit self) { @tried.clear() }

pub fn Mind.remember_meal(edit self, patch: Patch, hour: Hour) {
  claim @expects(patch, hour) >= max((old self).expects(patch, hour), faint)
  claim only_changed(old self, self, patch, hour)

  edit strength = @meals[hour - opening][patch]
  strength += (full_strength - strength) / 4
}

// A place is only marked down once in an hour, however often the bird is let down there.
pub fn Mind.remember_setback(edit self, patch: Patch, hour: Hour, setback: Setback) {
  spec before = (old @expects(patch, hour))
  claim 4 * before <= 5 * @expects(patch, hour) <= 5 * before
  claim only_changed(old self, self, patch, hour)

  if @tried.has(patch) { return }
  @tried.push(patch)
  edit strength = @meals[hour - opening][patch]
  strength -= match setback {
    :found_nothing => strength / 12
    :shooed => strength / 5
  }
}

spec fn only_changed(before: Mind, after: Mind, patch: Patch, hour: Hour) -> Bool {
  every place: Patch, time: Hour {
    (place == patch and time == hour) or after.expects(place, time) == before.expects(place, time)
  }
}

// Whether each memory has lost at most a 25th, and none has grown.
pub spec fn Mind.has_slept_since(self, before: Mind) -> Bool {
  every patch: Patch, hour: Hour {
    24 * before.expects(patch, hour)
      <= 25 * @expects(patch, hour)
      <= 25 * before.expects(patch, hour)
  }
}

pub spec fn Mind.expects_nothing(self) -> Bool {
  every patch: Patch, hour: Hour { @expects(patch, hour) == 0 }
}

// Every memory fades a little overnight.
pub fn Mind.sleep(edit self) {
  claim @has_slept_since(old self)

  for edit row in @meals {
    for edit strength in row { strength = faded(strength) }
  }
}

fn faded(strength: Strength) -> Strength { strength - strength / 25 }

// A pigeon's sense of time is loose, so the hours on either side count for a little. That's how a
// habit slides to an hour when the sweepers aren't there.
fn Mind.pull(self, patch: Patch, hour: Hour) -> Int {
  earlier = if hour > opening { @expects(patch, hour - 1) } else { 0 }
  later = if hour + 1 < closing { @expects(patch, hour + 1) } else { 0 }
  @expects(patch, hour) + (earlier + later) / 4
}

fn Mind.perch_nearest(self, patch: Patch) -> Patch {
  @perches.min_by(perch => distance(perch, patch)) else panic("a bird knows its home")
}

// A hungry bird waits near its likeliest meal. If it expects none, it roams from perch to perch,
// and so may one that keeps being let down. Without that, a stall in a corner would never be found.
fn Mind.choose_perch(self, hour: Hour, edit rng: Rng) -> Choice {
  claim @perches.has(result.patch) and result.reason is :waits_near(_) | :roams
  claim if result.reason is :waits_near(meal) { @remembers_meal(meal, hour) }

  meal = square.patches.max_by(patch => @pull(patch, hour)) else panic("the square has patches")
  is_restless = @tried.size >= setbacks_before_roaming and rng.chance(0.5)
  if @pull(meal, hour) >= faint and not is_restless {
    Choice { patch: @perch_nearest(meal), reason: :waits_near(meal) }
  } else {
    Choice { patch: @perches[rng.below(@perches.size)], reason: :roams }
  }
}

// Whether the bird remembers a meal here, at this hour or one on either side.
spec fn Mind.remembers_meal(self, patch: Patch, hour: Hour) -> Bool {
  @expects(patch, hour) > 0
    or (hour > opening and @expects(patch, hour - 1) > 0)
    or (hour + 1 < closing and @expects(patch, hour + 1) > 0)
}

// Whether the reason that's given for a choice is true of this bird's memories or of what it sees.
pub spec fn Mind.explains(self, choice: Choice, hour: Hour, seen: [Sighting]) -> Bool {
  match choice.reason {
    :remembers_meal => @remembers_meal(choice.patch, hour)
    :follows(bird) => any other in seen {
      other.bird == bird and other.patch == choice.patch and other.is_eating
    }
    :waits_near(meal) => @perches.has(choice.patch) and @remembers_meal(meal, hour)
    :roams | :rests => @perches.has(choice.patch)
  }
}

// Draws one of the options that are offered to it, each with a chance in proportion to its pull.
type Draw { chosen: Choice, total_pull: Int }

fn Draw.offer(edit self, option: Choice, pull: Int, edit rng: Rng) {
  claim @chosen == option or @chosen == old @chosen

  @total_pull += pull
  if rng.below(@total_pull) < pull { @chosen = option }
}

pub fn Mind.choose(
  self,
  here: Patch,
  hour: Hour,
  is_hungry: Bool,
  seen: [Sighting],
  edit rng: Rng,
) -> Choice {
  // A pigeon chooses its destination from its own memories or from birds that it can see.
  claim @explains(result, hour, seen)

  if not is_hungry {
    return Choice { patch: @perch_nearest(here), reason: :rests }
  }

  var draw = Draw { chosen: @choose_perch(hour, edit rng), total_pull: pull_of_perch }
  for patch in square.patches {
    pull = @pull(patch, hour)
    if pull >= faint and not @tried.has(patch) {
      draw.offer(Choice { patch, reason: :remembers_meal }, pull, edit rng)
    }
  }

  for other in seen {
    if other.is_eating {
      pull = pull_of_companion + pull_per_crumb_in_companion * other.crop
      draw.offer(Choice { patch: other.patch, reason: :follows(other.bird) }, pull, edit rng)
    }
  }

  draw.chosen
}
