import ./square { at }

fn bins_at(places: Str) -> Bins {
  Bins { all: places.words().map(word => Bin { patch: at(word) }) }
}

// Throws this many pieces away, and returns how many are caught.
fn Bins.throw(edit self, count: Int, scrap: Scrap, place: Str) -> Int {
  var rng = random.new(1), caught = 0
  for _ in 0..count {
    if @collect(Rubbish { scrap, patch: at(place) }, edit rng) { caught += 1 }
  }

  caught
}

test "a bin reaches one patch each way, and catches more wrappers than crumbs" {
  var bins = bins_at("B2")
  expect bins.throw(20, :wrapper, "D2") == 0
  expect bins.throw(20, :wrapper, "C3") > bins.throw(20, :crumb, "C3") > 0
}

test "a full bin takes nothing until it's emptied" {
  var bins = bins_at("B2")
  expect bins.throw(99, :wrapper, "B2") == capacity
  bins.empty_at(at("B3"))
  expect bins.throw(99, :wrapper, "B2") == 0
  bins.empty_at(at("B2"))
  expect bins.throw(99, :wrapper, "B2") == capacity
  expect bins.all[0].caught_today == 2 * capacity
  bins.next_day([at("B2")])
  expect bins == bins_at("B2")
}

test "when the nearest bin is full, the next one in reach is used" {
  var bins = bins_at("G5 B3 B2")
  expect bins.throw(200, :wrapper, "B2") == 2 * capacity
}

test "a bin with room catches 80% of the wrappers and 25% of the crumbs" {
  (scrap, percent) = each((Scrap.wrapper, 80), (Scrap.crumb, 25))
  var bins = bins_at("B2"), rng = random.new(1)
  for _ in 0..10_000 {
    _ = bins.collect(Rubbish { scrap, patch: at("B2") }, edit rng)
    bins.empty_at(at("B2"))
  }

  expect (bins.all[0].caught_today - 100 * percent).abs() < 150  // over 3 standard deviations
}

test "of two bins that are equally near, the one that's listed first is used" {
  var bins = bins_at(each("A2 C2", "C2 A2"))
  caught = bins.throw(20, :wrapper, "B2")
  expect caught > 0 and bins.all.map(bin => bin.load) == [caught, 0]
}
