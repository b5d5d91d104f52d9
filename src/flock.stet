// The pigeons together: who can see whom, and who joins or leaves.
import random { Rng }
import ./droppings { Droppings }
import ./hours { Hour, Time }
import ./litter { Ground }
import ./mind { Sighting }
import ./pigeon { Pigeon }
import ./square { Landmark, Patch }

const first_size = 14
const smallest_size = 8

// The flock grows or shrinks when the average bird eats this many crumbs in a day.
const plenty = 8
const famine = 4

// No two birds share a name, so the flock can't outgrow this list.
const names: List<Text> = """
  Bishop Crumpet Dot Errol Fig Gravy Hobble Inky Jam Kipper Lentil Mabel Nibs Olive Pickle Quill
  Rusty Soot Toast Una Vicar Waddle Xerxes Yam Zip Admiral Button Colonel Duchess Ember Flap Gus
  """.words()
  .map(word => "{word}")

pub type News = joined(Text) | left(Text)

pub type Flock { pub readonly birds: List<Pigeon> }
  // A name stands for one bird, so claims can follow a bird from day to day by its name.
  claim every i in 0..@birds.size, j in 0..i { @birds[i].name != @birds[j].name }

pub fn Flock.new(edit rng: Rng) -> Flock {
  var flock = Flock { birds: [] }
  for name in names[..first_size] { flock.birds.push(newcomer(name, edit rng)) }
  flock
}

// A newcomer knows two perches and no meals, so it has to learn from the others.
fn newcomer(name: Str, edit rng: Rng) -> Pigeon {
  perches = rng.sample(Landmark.all.filter(mark => mark.perch), 2)
  Pigeon.new(name, perches[0].patch(), perches[1].patch())
}

pub fn Flock.named(self, name: Str) -> read Pigeon? {
  @birds.first_where(bird => bird.name.equals_no_case_ascii(name))
}

pub fn Flock.eaten_today(self) -> Int { @birds.sum(bird => bird.eaten_today()) }

// How many crumbs the birds' diaries say were eaten on this patch today.
pub spec fn Flock.eaten_on(self, patch: Patch) -> Int { @birds.sum(bird => bird.eaten_on(patch)) }

// A well fed flock attracts a newcomer, and a starving one loses its hungriest bird.
fn Flock.adjust_size(edit self, edit rng: Rng) -> News? {
  if @birds.all(bird => bird.diary.is_empty()) { return none }  // There's no day to judge by yet.

  eaten = @eaten_today()
  if eaten >= plenty * @birds.size {
    name = try rng.choice(names.filter(name => @birds.all(bird => bird.name != name)))
    @birds.push(newcomer(name, edit rng))
    return :joined(name)
  }

  if eaten >= famine * @birds.size or @birds.size <= smallest_size { return none }
  hungriest = try @birds.find_min_by(bird => bird.eaten_today())
  :left(@birds.remove(hungriest).name)
}

// Whether these are the birds that there were before, apart from one that's in the news.
pub spec fn Flock.has_same_birds_as(self, before: Flock, news: News?) -> Bool {
  (every was in before.birds { news == :left(was.name) or @has(was.name) })
    and every bird in @birds { news == :joined(bird.name) or before.has(bird.name) }
}

pub spec fn Flock.has(self, name: Str) -> Bool {
  any bird in @birds { bird.name == name }
}

pub fn Flock.wake(edit self, edit rng: Rng) -> News? {
  // A night takes at most a 25th of each memory of each bird, and a newcomer has none.
  claim @has_same_birds_as(old self, result)
  claim every bird in @birds, was in old @birds {
    if bird.name == was.name { bird.mind.has_slept_since(was.mind) }
  }

  claim every bird in @birds { (old self).has(bird.name) or bird.mind.expects_nothing() }
  claim every bird in @birds { bird.diary.is_empty() }

  news = @adjust_size(edit rng)
  for edit bird in @birds { bird.wake() }
  news
}

pub spec fn Flock.has_lived_since(self, before: Flock, then: Int, now: Int) -> Bool {
  @birds.size == before.birds.size
    and every index, bird in @birds { bird.has_lived_since(before.birds[index], then, now) }
}

// Whether a night and a day have left each bird at least three quarters of each memory.
pub spec fn Flock.has_kept_habits_of(self, before: Flock) -> Bool {
  every bird in @birds, was in before.birds, patch: Patch, hour: Hour {
    if bird.name == was.name {
      4 * bird.mind.expects(patch, hour) >= 3 * was.mind.expects(patch, hour)
    }
  }
}

// Whether each bird has grown surer only of the places and hours at which it has eaten today.
pub spec fn Flock.has_learned_only_by_eating(self, before: Flock) -> Bool {
  every bird in @birds, patch: Patch, hour: Hour {
    bird.mind.expects(patch, hour) == 0
      or bird.has_eaten_at(patch, hour)
      or any was in before.birds {
        was.name == bird.name and bird.mind.expects(patch, hour) <= was.mind.expects(patch, hour)
      }
  }
}

pub fn Flock.begin_hour(edit self, hour: Hour) {
  claim @has_lived_since(old self, hour - 1, hour)
  claim every patch: Patch { @eaten_on(patch) == (old self).eaten_on(patch) }

  for edit bird in @birds { bird.begin_hour(hour) }
}

spec fn Flock.is_in_view(self, watcher: Int, other: Int) -> Bool {
  0 <= watcher < @birds.size
    and 0 <= other < @birds.size
    and other != watcher
    and square.can_see(@birds[watcher].patch, @birds[other].patch)
}

spec fn Flock.is_true(self, sighting: Sighting) -> Bool {
  @birds.get(sighting.bird) is some(other)
    and sighting.patch == other.patch
    and sighting.is_eating == other.is_eating()
    and sighting.crop == other.crop
}

fn Flock.seen_by(self, watcher: Int) -> List<Sighting> {
  require 0 <= watcher < @birds.size

  // A bird sees each other bird that's in its view once, and no others.
  claim result.map(sighting => sighting.bird)
    == range_list(0, @birds.size).filter(other => @is_in_view(watcher, other))

  // It sees where they really are, whether they're really eating and how full they really are.
  claim every sighting in result { @is_in_view(watcher, sighting.bird) and @is_true(sighting) }

  var seen = List<Sighting>()
  for bird, other in @birds {
    if bird != watcher and square.can_see(@birds[watcher].patch, other.patch) {
      seen.push(Sighting {
        bird,
        patch: other.patch,
        is_eating: other.is_eating(),
        crop: other.crop,
      })
    }
  }

  seen
}

// Whether this bird was eating there at some time between `before` and now.
spec fn Flock.was_eating_at(self, before: Flock, bird: Int, patch: Patch) -> Bool {
  (before.birds.get(bird) is some(was) and was.is_eating() and was.patch == patch)
    or (@birds.get(bird) is some(now) and now.is_eating() and now.patch == patch)
}

// Whether this bird has had one turn since `before`, and chose by its own mind or its own eyes.
spec fn Flock.chose_for_itself(self, before: Flock, bird: Int, hour: Hour) -> Bool {
  before.birds.get(bird) is some(was)
    and @birds.get(bird) is some(now)
    and now.diary.size == was.diary.size + 1
    and now.diary.last() is some(entry)
    and match entry.choice {
      none => now.patch == was.patch
      some(choice) => if choice.reason is :follows(other) {
        other != bird
          and square.can_see(was.patch, choice.patch)
          and @was_eating_at(before, other, choice.patch)
      } else {
        was.mind.explains(choice, hour, [])
      }
    }
}

// The birds take turns in a new order each time, so that none always gets to the food first.
pub fn Flock.act(
  edit self,
  time: Time,
  brooms: [Patch],
  edit ground: Ground,
  edit droppings: Droppings,
  edit rng: Rng,
) {
  // Each bird has one turn, and chooses from its own memories or from birds that it can see.
  claim @birds.size == old @birds.size
  claim every bird in 0..@birds.size { @chose_for_itself(old self, bird, time.hour) }

  // It's shown the whole of the view that was just worked out, with nothing added or left out.
  claim before Pigeon.act(_, _, shown) { last Flock.seen_by returned view and shown == view }

  claim @has_lived_since(old self, time.hour, time.hour)

  // Each crumb that leaves the ground goes to one bird, and the wrappers stay.
  claim every patch: Patch {
    ground[patch].is_pecked((old ground)[patch], @eaten_on(patch) - (old self).eaten_on(patch))
  }

  claim litter.dropped_on(ground) == litter.dropped_on(old ground)

  var turns = List.filled_by(@birds.size, index => index)
  rng.shuffle(edit turns)
  for turn, bird in turns {
    invariant @birds.size == old @birds.size
    invariant every other in 0..@birds.size {
      if turns[..turn].has(other) {
        @chose_for_itself(old self, other, time.hour)
          and @birds[other].has_lived_since((old @birds)[other], time.hour, time.hour)
      } else {
        identical(@birds[other], (old @birds)[other])
      }
    }

    seen = @seen_by(bird)
    @birds[bird].act(time, seen, brooms, edit ground, edit droppings, edit rng)
  }
}

// How many times today a bird came down here and got nothing.
pub fn Flock.vain_visits(self, patch: Patch) -> Int {
  @birds.sum(
    bird => bird.diary.count(entry => entry.patch == patch and entry.outcome is :let_down(_))
  )
}

// How strongly the average bird expects food at this place and hour, as a percentage.
pub fn Flock.expects(self, patch: Patch, hour: Hour) -> Int {
  100 * @birds.sum(bird => Int(bird.mind.expects(patch, hour))) / (mind.full_strength * @birds.size)
}
