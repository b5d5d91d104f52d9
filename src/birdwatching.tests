import random
import ./hours { Time }
import ./mind { Reason }
import ./square { at }

fn told(reason: Reason, chosen: Str, reached: Str, outcome: Outcome) -> Text {
  var rng = random.new(1)
  choice = Choice { patch: at(chosen), reason }
  time = Time { hour: 7, quarter: 0 }
  describe(Flock.new(edit rng), Entry { time, choice, patch: at(reached), outcome })
}

expect told(:follows(1), "C2", "C2", :ate(2)) == "sees Crumpet eating at C2, and eats 2"

expect told(:remembers_meal, "C2", "C2", :let_down(:found_nothing))
  == "remembers a meal at C2, and finds nothing"

expect told(:waits_near(at("C2")), "B2", "B2", :perched)
  == "has an eye on C2, and perches on the lamp post"

expect told(:roams, "B4", "B4", :ate(1))
  == "tries a change of scene, but drops onto crumbs at B4 and eats 1"
