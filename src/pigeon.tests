import ./square { at }

data Scene {
  bird: Pigeon = Pigeon.new("Test", at("G1"), at("G1")),
  ground: Ground = litter.clean_ground(),
  droppings: Droppings = Droppings.new(),
  rng: Rng = random.new(1),
}

// A bird on the statue that's very sure of breakfast at F1, where there are these scraps.
fn breakfast(crumbs: Int, wrappers: Int) -> Scene {
  var scene = Scene {}
  for _ in 0..20 { scene.bird.mind.remember_meal(at("F1"), 8) }
  for _ in 0..crumbs { scene.ground[at("F1")].add(:crumb) }
  for _ in 0..wrappers { scene.ground[at("F1")].add(:wrapper) }
  scene
}

fn Scene.wait(edit self, quarters: Int, brooms: [Patch] = []) {
  for _ in 0..quarters {
    @bird.act(Time { hour: 8, quarter: 0 }, [], brooms, edit @ground, edit @droppings, edit @rng)
  }
}

test "a bird eats its fill, and then fouls the ground beneath its perch" {
  var scene = breakfast(20, 0)
  scene.wait(100)
  expect scene.bird.eaten_today() == crop_size and scene.ground[at("F1")].crumbs == 20 - crop_size
  expect scene.droppings.on(at("G1")) == scene.droppings.total() > 0
}

test "wrappers are no meal" {
  var scene = breakfast(0, 20)
  scene.wait(10)
  expect scene.bird.diary.count(entry => entry.outcome == :let_down(:found_nothing)) == 1
  expect scene.ground[at("F1")].lying() == 20
}

test "a sweeper shoos a bird off its food, and the bird remembers" {
  var scene = breakfast(20, 0)
  before = scene.bird.mind.expects(at("F1"), 8)
  scene.wait(10, [at("F1")])
  expect scene.bird.eaten_today() == 0
  expect scene.bird.mind.expects(at("F1"), 8) == before - before / 5
}

test "a bird knows nothing of food that it never flies over" {
  var scene = Scene { rng: random.new(each(1..=20)) }
  for _ in 0..99 { scene.ground[at("F1")].add(:crumb) }
  scene.wait(100)
  expect scene.bird.diary.all(entry => entry.patch == at("G1"))

  // It notices crumbs only by chance, so it may take many flights to the church and back.
  scene.bird.mind.learn_perch(at("C1"))
  scene.wait(400)
  expect scene.bird.eaten_today() == crop_size
}

test "a bird digests a crumb every two hours" {
  var scene = breakfast(20, 0), crops = List<Int>()
  scene.wait(20)
  for hour in 9..=15 {
    scene.bird.begin_hour(hour)
    crops.push(scene.bird.crop)
  }

  expect crops == [5, 4, 4, 3, 3, 2, 2]
}

test "each new hour, a bird tries again where it was let down" {
  var scene = breakfast(0, 0)
  for _ in 0..2 {
    scene.bird.wake()
    for hour in hours.opening..hours.closing {
      scene.bird.begin_hour(hour)
      scene.wait(40)
    }

    expect scene.bird.diary.count(entry => entry.outcome is :let_down(_)) == hours.hour_count
  }
}
