import ./hours { Span }
import ./square { at }

fn market_day() -> World {
  var world = World {}
  world.market.admit_new_stalls(0)
  world
}

test "a sweeper clears the patches on the round, and no others" {
  var world = market_day(), rng = random.new(1)
  world.crew.rota(:ada).assign(Span { from: 7, until: 19 }, [at("C2")])
  world.run_day(edit rng)
  bakery = world.ground[at("C2")]
  expect bakery.swept > 0 and bakery.lying() == 0
  expect litter.total(world.ground).swept == bakery.swept
}
