// The droppings on each patch. They aren't scraps: nothing eats them, and they have to be scrubbed.
import ./square { Patch, patch_count }

pub type Droppings { counts: [Int; patch_count] }
  // There are droppings only beneath perches.
  claim every patch: Patch {
    @counts[patch] == 0 or (@counts[patch] > 0 and square.is_perch(patch))
  }

pub fn Droppings.new() -> Droppings { Droppings { counts: [0; patch_count] } }

pub fn Droppings.on(self, patch: Patch) -> Int { @counts[patch] }

pub fn Droppings.total(self) -> Int { @counts.sum() }

pub fn Droppings.add(edit self, patch: Patch) {
  proved require square.is_perch(patch)

  @counts[patch] += 1
}

// Removes up to `most` droppings.
pub fn Droppings.scrub(edit self, patch: Patch, most: Size) {
  @counts[patch] -= min(most, @counts[patch])
}

// Rain washes off half of what's on each patch.
pub fn Droppings.wash(edit self) {
  for patch in square.patches { @scrub(patch, @on(patch).ceil_div(2)) }
}

test "scrubbing stops when the patch is clean" {
  var droppings = Droppings.new()
  statue = square.at("G1")
  for _ in 0..3 {
    if square.is_perch(statue) { droppings.add(statue) }
  }

  droppings.scrub(statue, 2)
  expect droppings.on(statue) == 1
  droppings.scrub(statue, 2)
  expect droppings == Droppings.new()
}

test "rain washes off half, and the odd one too" {
  (before, after) = each((1, 0), (6, 3), (7, 3))
  var droppings = Droppings.new()
  statue = square.at("G1")
  for _ in 0..before {
    if square.is_perch(statue) { droppings.add(statue) }
  }

  droppings.wash()
  expect droppings.on(statue) == after
}
