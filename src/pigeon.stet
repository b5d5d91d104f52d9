// One pigeon's body: how it flies, eats, perches and fouls.
import random { Rng }
import ./droppings { Droppings }
import ./hours { Hour, Time }
import ./litter { Ground, Tally }
import ./mind { Choice, Mind, Setback, Sighting }
import ./square { Patch, distance }

const crop_size = 5
const bites_at_a_time = 2
const hours_to_digest_a_crumb = 2

// The chance of stopping on the way grows with each crumb that's lying there, up to a limit.
const notice_per_crumb = 0.02
const most_notice = 0.3

// The chance that a perched bird fouls in a quarter of an hour grows with what it has eaten.
const fouling_when_empty = 0.02
const fouling_per_crumb = 0.02

pub type Outcome = perched | ate(Int) | let_down(Setback)

// A quarter of an hour in a bird's day. There's no choice if it simply went on eating.
pub data Entry { time: Time, choice: Choice?, patch: Patch, outcome: Outcome }

pub spec fn Entry.eaten_on(self, patch: Patch) -> Int {
  if @patch == patch and @outcome is :ate(crumbs) { crumbs } else { 0 }
}

pub type Pigeon {
  pub readonly name: Text,
  pub readonly mind: Mind,
  pub readonly patch: Patch,
  pub readonly crop: Int where 0 <= it <= crop_size = 0,
  pub readonly diary: List<Entry> = [],  // today's
}

pub fn Pigeon.new(name: Str, home: Patch, other_perch: Patch) -> Pigeon {
  var bird = Pigeon { name, mind: Mind.new(home), patch: home }
  bird.mind.learn_perch(other_perch)
  bird
}

pub fn Pigeon.is_eating(self) -> Bool {
  // A bird is eating just when the last thing that it did was to eat, however full it is.
  claim result == (@diary.size > 0 and @diary[@diary.size - 1].outcome is :ate(_))

  @diary.last()?.outcome is some(:ate(_))
}

pub fn Pigeon.eaten_today(self) -> Int {
  @diary.sum(entry => if entry.outcome is :ate(crumbs) { crumbs } else { 0 })
}

pub spec fn Pigeon.eaten_on(self, patch: Patch) -> Int {
  @diary.sum(entry => entry.eaten_on(patch))
}

// Starts a new day on its home perch, with an empty crop and its memories a little fainter.
pub fn Pigeon.wake(edit self) {
  claim @mind.has_slept_since(old @mind) and @name == old @name and @diary.is_empty()

  @mind.sleep()
  @patch = @mind.perches[0]
  @crop = 0
  @diary.clear()
}

pub spec fn Pigeon.has_eaten_at(self, patch: Patch, hour: Hour) -> Bool {
  any entry in @diary {
    entry.patch == patch and entry.time.hour == hour and entry.outcome is :ate(_)
  }
}

// Whether this bird could have been `before` earlier in the day, in the hour `then`. No memory has
// fallen further than the hours allow, and none has grown without a meal of its own.
pub spec fn Pigeon.has_lived_since(self, before: Pigeon, then: Int, now: Int) -> Bool {
  @name == before.name
    and @mind.is_as_safe_as(before.mind, then, now)
    and before.diary.is_prefix_of(@diary)
    and every patch: Patch, hour: Hour {
      @mind.expects(patch, hour) <= before.mind.expects(patch, hour) or @has_eaten_at(patch, hour)
    }
}

pub fn Pigeon.begin_hour(edit self, hour: Hour) {
  claim @has_lived_since(old self, hour - 1, hour)

  @mind.begin_hour()
  if hour % hours_to_digest_a_crumb == 0 and @crop > 0 { @crop -= 1 }
}

fn Pigeon.is_hungry(self) -> Bool { @crop < crop_size }

fn Pigeon.notices_crumbs(self, ground: Ground, edit rng: Rng) -> Bool {
  crumbs = ground[@patch].crumbs
  @is_hungry() and crumbs > 0 and rng.chance(min(F64(crumbs) * notice_per_crumb, most_notice))
}

// Flies by one of the shortest ways, and learns the perches that it passes. Returns true if it
// stops for crumbs that it's flying over, which is how the flock finds a new source of food.
//
// A bird that's bound for a perch is in no hurry, and its first step may be in any direction.
// Shortest ways alone would never cross the corners of the square.
fn Pigeon.fly(edit self, choice: Choice, ground: Ground, edit rng: Rng) -> Bool {
  claim if result { ground[@patch].crumbs > 0 } else { @patch == choice.patch }

  to = choice.patch
  var may_stray = choice.is_perch()
  while @patch != to {
    steps = square.neighbours(@patch)
      .filter(next => may_stray or distance(next, to) < distance(@patch, to))
    @patch = rng.choice(steps) else panic("some step leads nearer")
    may_stray = false
    @mind.learn_perch(@patch)
    if @notices_crumbs(ground, edit rng) { return true }
  }

  false
}

fn Pigeon.forage(edit self, hour: Hour, is_being_swept: Bool, edit scraps: Tally) -> Outcome {
  // The bird gains just the crumbs that the patch loses, and it leaves the wrappers.
  claim scraps.eaten - old scraps.eaten == @crop - old @crop
  claim scraps.crumbs + @crop == old scraps.crumbs + old @crop
  claim scraps.wrappers == old scraps.wrappers

  eaten = if is_being_swept { 0 } else { scraps.peck(min(bites_at_a_time, crop_size - @crop)) }
  if eaten == 0 {
    setback: Setback = if is_being_swept { :shooed } else { :found_nothing }
    @mind.remember_setback(@patch, hour, setback)
    return :let_down(setback)
  }

  @crop += eaten
  @mind.remember_meal(@patch, hour)
  :ate(eaten)
}

fn Pigeon.perch(self, edit droppings: Droppings, edit rng: Rng) -> Outcome {
  proved require square.is_perch(@patch)

  if rng.chance(fouling_when_empty + fouling_per_crumb * F64(@crop)) { droppings.add(@patch) }
  :perched
}

// Lives through a quarter of an hour. `brooms` are the patches that are being swept.
pub fn Pigeon.act(
  edit self,
  time: Time,
  seen: [Sighting],
  brooms: [Patch],
  edit ground: Ground,
  edit droppings: Droppings,
  edit rng: Rng,
) {
  // Whoever moves the bird has to give it its own view.
  proved require every other in seen { square.can_see(@patch, other.patch) }

  claim @diary.size == old @diary.size + 1
  claim @has_lived_since(old self, time.hour, time.hour)

  // The flight that goes in the diary is explained by what the bird knew and saw when it set off.
  claim @diary.last() is some(entry) and entry.patch == @patch and match entry.choice {
    some(choice) => (old @mind).explains(choice, time.hour, seen)
    none => @patch == old @patch
  }

  // It ends up where it chose to, unless it has come down on crumbs.
  claim if @diary.last()?.choice is some(choice) {
    @patch == choice.patch or (old ground)[@patch].crumbs > 0
  }

  // The ground loses just the crumbs that the diary and the crop gain.
  claim every patch: Patch {
    ground[patch].is_pecked((old ground)[patch], @eaten_on(patch) - (old self).eaten_on(patch))
  }

  claim @diary.last() is some(entry) and match entry.outcome {
    :ate(crumbs) => crumbs > 0 and @crop == old @crop + crumbs and not brooms.has(@patch)
    else => @crop == old @crop
  }

  claim litter.dropped_on(ground) == litter.dropped_on(old ground)

  // It fouls only while it's perched, and only the patch that it's over.
  claim every patch: Patch {
    droppings.on(patch) == (old droppings).on(patch)
      or (patch == @patch
        and @diary.last()?.outcome == :perched
        and droppings.on(patch) == (old droppings).on(patch) + 1)
  }

  var choice: Choice? = none, is_perching = false
  if not (@is_eating() and @is_hungry() and ground[@patch].crumbs > 0) {
    chosen = @mind.choose(@patch, time.hour, @is_hungry(), seen, edit rng)
    has_stopped = @fly(chosen, ground, edit rng)
    is_perching = not has_stopped and chosen.is_perch()
    choice = chosen
  }

  outcome = if is_perching {
    @perch(edit droppings, edit rng)
  } else {
    @forage(time.hour, brooms.has(@patch), edit ground[@patch])
  }

  @diary.push(Entry { time, choice, patch: @patch, outcome })
}
