import ./hours { closing }
import ./square { at }

const clean = Mess { crumbs: 0, wrappers: 0, droppings: 0, is_eating_place: false }

fn all_day(place: Str, mess: Mess) -> Complaints {
  var complaints = Complaints.new()
  for hour in opening..closing { complaints.look_at(at(place), hour, mess) }
  complaints
}

expect all_day("A3", Mess { ..clean, crumbs: 1, wrappers: 2 }).total() == 0

test "the same mess matters more where more people pass" {
  mess = Mess { ..clean, wrappers: 28 }
  expect all_day("A1", mess).total() == 6
  expect all_day("A3", mess).total() == 24
}

test "droppings matter most where people eat" {
  mess = Mess { ..clean, crumbs: 3, droppings: 5 }
  expect all_day("A3", mess).by_cause == [0, 0, 9]
  expect all_day("A3", Mess { ..mess, is_eating_place: true }).by_cause == [0, 0, 19]
}

test "each complaint is filed once each way" (looks: List<(Patch, Hour, u8, u8)>) {
  var complaints = Complaints.new()
  for (patch, hour, crumbs, droppings) in looks {
    complaints.look_at(patch, hour, Mess { ..clean, crumbs, droppings })
  }

  by_hour = List.filled_by(hour_count, index => complaints.during(opening + index))
  expect complaints.total() == by_hour.sum() == complaints.by_cause.sum()
  expect complaints.total() == square.patches.sum(patch => complaints.on(patch))
}
