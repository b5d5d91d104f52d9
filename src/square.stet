// The square's fixed geography: its patches, its landmarks and what can be seen from where.

pub const columns = 7
pub const rows = 5
pub const patch_count = columns * rows
const sight_range = 3

// Patches are numbered in reading order, from A1 to G5.
pub type Patch = Int where 0 <= it < patch_count
pub type Footfall = Int where 1 <= it <= 4

pub const patches: List<Patch> = List.filled_by(patch_count, index => index)
pub const column_letters = "ABCDEFG"

const footfalls: [Footfall; patch_count] = [
  1, 2, 4, 2, 1, 1, 1,
  2, 3, 3, 3, 3, 3, 1,
  4, 4, 4, 4, 4, 4, 4,
  2, 3, 3, 3, 3, 4, 2,
  1, 1, 2, 2, 2, 2, 1,
]

// People carry food to `seats`, a `tall` landmark blocks the view, and a stall can stand beneath
// one that's `overhead`.
pub table Landmark | place: Str | title: Str | perch: Bool | seats: Bool | tall: Bool
    | overhead: Bool {
  church   | "C1" | "the church steps" | true  | false | false | false
  statue   | "G1" | "the statue"       | true  | false | false | false
  lamp     | "B2" | "the lamp post"    | true  | false | false | true
  fountain | "F2" | "the fountain"     | false | true  | false | false
  tower    | "D3" | "the clock tower"  | true  | false | true  | false
  bunting  | "E3" | "the bunting"      | true  | false | false | true
  tree     | "B4" | "the plane tree"   | true  | true  | true  | false
  cafe     | "F4" | "the cafe terrace" | true  | true  | false | false
  wall     | "A5" | "the old wall"     | true  | false | false | false
  wire     | "D5" | "the tram wire"    | true  | false | false | true
}

const landmark_patches: List<Patch> = Landmark.all.map(landmark => at(landmark.place))

pub fn Landmark.patch(self) -> Patch { landmark_patches[Int(self)] }

pub fn landmark_at(patch: Patch) -> Landmark? {
  Landmark.all.first_where(landmark => landmark.patch() == patch)
}

pub fn is_perch(patch: Patch) -> Bool { landmark_at(patch) is some(mark) and mark.perch }

pub fn has_seats(patch: Patch) -> Bool { landmark_at(patch) is some(mark) and mark.seats }

pub fn has_room_for_stall(patch: Patch) -> Bool { landmark_at(patch)?.overhead else true }

// Reads a name such as "C4", in either case.
pub fn parse_patch(word: Str) -> Patch? {
  [letter, digit] = word.bytes else return none
  column = Int(letter.lower_ascii()) - Int('a')
  row = Int(digit) - Int('1')
  if 0 <= column < columns and 0 <= row < rows { row * columns + column } else { none }
}

// For names that are written in the program.
pub fn at(name: Str) -> Patch {
  parse_patch(name) else panic("the program names only real patches")
}

pub fn patch_name(patch: Patch) -> Text {
  "{Char(column_letters[patch % columns])}{patch / columns + 1}"
}

// How many people walk over the patch.
pub fn footfall(patch: Patch) -> Footfall { footfalls[patch] }

// How many steps it takes to get from a to b, where a step may be diagonal.
pub fn distance(a: Patch, b: Patch) -> Int {
  max((a % columns - b % columns).abs(), (a / columns - b / columns).abs())
}

pub fn neighbours(patch: Patch) -> List<Patch> {
  patches.filter(other => distance(patch, other) == 1)
}

// The next patch on the way, going diagonally first.
pub fn step_toward(from: Patch, to: Patch) -> Patch {
  from + (to % columns - from % columns).sign() + columns * (to / columns - from / columns).sign()
}

// Whether the straight line from a to b passes within half a patch of the obstacle's centre.
fn is_between(obstacle: Patch, a: Patch, b: Patch) -> Bool {
  (line_x, line_y) = (b % columns - a % columns, b / columns - a / columns)
  (x, y) = (obstacle % columns - a % columns, obstacle / columns - a / columns)
  length_squared = line_x * line_x + line_y * line_y
  along = x * line_x + y * line_y
  across = x * line_y - y * line_x
  0 < along < length_squared and 4 * across * across < length_squared
}

pub fn can_see(from: Patch, to: Patch) -> Bool {
  claim if result { distance(from, to) <= sight_range }

  distance(from, to) <= sight_range
    and not Landmark.all.any(mark => mark.tall and is_between(mark.patch(), from, to))
}
