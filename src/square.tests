test "every patch's name reads back" {
  patch = each(0..patch_count)
  expect parse_patch(patch_name(patch)) == patch
  expect parse_patch(patch_name(patch).lower_ascii()) == patch
}

test "names outside the square are refused" {
  expect parse_patch(each("", "A", "A0", "A6", "H1", "1A", "A11", "é", "@1")) is none
}

expect distance(at("A1"), at("C2")) == 2
expect distance(at("G1"), at("A2")) == 6
expect neighbours(at("G1")).map(patch_name) == ["F1", "F2", "G2"]

test "sight reaches three patches, and stops at the tower and the tree" {
  expect can_see(at("A1"), at("D1"))
  expect not can_see(at("A1"), at("E1"))
  expect not can_see(at("C3"), at("E3"))
  expect not can_see(at("A5"), at("C3"))
  expect can_see(at("C2"), at("E2"))
  expect can_see(at("D3"), at("G3"))
}

test "sight goes both ways, and neighbours always see each other" (a: Patch, b: Patch) {
  expect can_see(a, b) == can_see(b, a)
  if distance(a, b) <= 1 { expect can_see(a, b) }
}

test "a step always gets one patch nearer" (from: Patch, to: Patch) {
  expect distance(step_toward(from, to), to) == max(distance(from, to) - 1, 0)
}

// Walks from the middle of one patch to the middle of the other in tiny steps. The tower and the
// tree are circles that fill their patches, and don't hide anything from a bird that's on them.
fn has_clear_line(from: Patch, to: Patch) -> Bool {
  steps = 600
  for obstacle in [at("D3"), at("B4")] {
    if obstacle == from or obstacle == to { continue }
    for step in 0..=steps {
      x = (from % 7) * (steps - step) + (to % 7) * step - (obstacle % 7) * steps
      y = (from / 7) * (steps - step) + (to / 7) * step - (obstacle / 7) * steps
      if x * x + y * y < (steps / 2).pow(2) { return false }
    }
  }

  true
}

test "between any two patches, sight agrees with a walk along the line" {
  for from in patches {
    for to in patches {
      is_near = (from % 7 - to % 7).abs() <= 3 and (from / 7 - to / 7).abs() <= 3
      expect can_see(from, to) == (is_near and has_clear_line(from, to))
    }
  }
}
