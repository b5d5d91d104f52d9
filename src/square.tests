test "every patch's name reads back" {
  patch = each(0..patch_count)
  expect parse_patch(patch_name(patch)) == patch
  expect parse_patch(patch_name(patch).lower_ascii()) == patch
}

test "names outside the square are refused" {
  expect parse_patch(each("", "A", "A0", "A6", "H1", "1A", "A11", "é", "@1")) is none
}

expect distance(at("A1"), at("C2")) == 2
expect distance(at("G1"), at("A2")) == 6
expect neighbours(at("G1")).map(patch_name) == ["F1", "F2", "G2"]

test "sight reaches three patches, and stops at the tower and the tree" {
  expect can_see(at("A1"), at("D1"))
  expect not can_see(at("A1"), at("E1"))
  expect not can_see(at("C3"), at("E3"))
  expect not can_see(at("A5"), at("C3"))
  expect can_see(at("C2"), at("E2"))
  expect can_see(at("D3"), at("G3"))
}

test "sight goes both ways, and neighbours always see each other" (a: Patch, b: Patch) {
  expect can_see(a, b) == can_see(b, a)
  if distance(a, b) <= 1 { expect can_see(a, b) }
}

test "a step always gets one patch nearer" (from: Patch, to: Patch) {
  expect distance(step_toward(from, to), to) == max(distance(from, to) - 1, 0)
}
