import ./complaints { Mess }
import ./square { at }

test "the evening names the three worst patches, and how often each was swept" {
  var log = DayLog { sweeps: ["A3", "B3", "A3"].map(at) }
  expect complaint_account(log) == "Complaints: not one."

  for (place, crumbs) in [("B3", 28), ("C3", 53), ("A3", 103), ("G3", 16)] {
    mess = Mess { crumbs, wrappers: 0, droppings: 0, is_eating_place: false }
    log.complaints.look_at(at(place), 9, mess)
  }

  expect complaint_account(log) == """
    Complaints: 15 (15 about crumbs).
    Worst: A3 (swept twice), C3 (never swept), B3 (swept once).
    """
}
