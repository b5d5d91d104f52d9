// What the keeper can find out by watching the pigeons.
import ./flock { Flock }
import ./hours { closing, opening }
import ./maps
import ./mind { Choice }
import ./pigeon { Entry, Outcome, Pigeon }
import ./square { Patch, patch_name }

const worth_listing = 5  // percent

fn strongest_habit(bird: Pigeon) -> Text {
  var habit = "none yet", strongest = 0
  for hour in opening..closing {
    for patch in square.patches {
      if bird.mind.expects(patch, hour) > strongest {
        strongest = bird.mind.expects(patch, hour)
        habit = "{patch_name(patch)} at {hour}:00"
      }
    }
  }

  habit
}

pub fn roll_call(flock: Flock) -> Text {
  lines = flock.birds.map(bird => {
    eaten = "{bird.eaten_today()}"
    home = patch_name(bird.mind.perches[0])
    "{bird.name.pad_end(9)}{home}     {eaten.pad_start(3)}  {strongest_habit(bird)}"
  })

  "Pigeon   Roost  Ate  Strongest habit\n{lines.join("\n")}"
}

// A row for each patch where the flock expects a meal, and a column for each hour.
pub fn habits(flock: Flock) -> Text {
  var lines: List<Text> = [
    "How sure the average pigeon is of a meal, out of 100:",
    maps.hourly("Hour", hour => hour),
  ]
  for patch in square.patches {
    if any hour in opening..closing { flock.expects(patch, hour) >= worth_listing } {
      lines.push(maps.hourly(patch_name(patch), hour => flock.expects(patch, hour)))
    }
  }

  lines.join("\n")
}

fn intention(flock: Flock, choice: Choice) -> Text {
  place = patch_name(choice.patch)
  match choice.reason {
    :remembers_meal => "remembers a meal at {place}"
    :follows(bird) => "sees {flock.birds[bird].name} eating at {place}"
    :waits_near(meal) => "has an eye on {patch_name(meal)}"
    :roams => "tries a change of scene"
    :rests => "is full"
  }
}

fn result(patch: Patch, outcome: Outcome) -> Text {
  match outcome {
    :perched => "perches on {square.landmark_at(patch)?.title else panic("a perch is a landmark")}"
    :ate(crumbs) => "eats {crumbs}"
    :let_down(:found_nothing) => "finds nothing"
    :let_down(:shooed) => "is shooed off by a sweeper"
  }
}

fn describe(flock: Flock, entry: Entry) -> Text {
  what = result(entry.patch, entry.outcome)
  choice = entry.choice else return "stays, and {what}"
  why = intention(flock, choice)
  if entry.outcome == :perched or (choice.patch == entry.patch and not choice.is_perch()) {
    "{why}, and {what}"
  } else {
    "{why}, but drops onto crumbs at {patch_name(entry.patch)} and {what}"
  }
}

// The bird's last day, leaving out the quarters when it only sat where it was.
pub fn diary(flock: Flock, bird: Pigeon) -> Text {
  var lines: List<Text> = ["{bird.name}'s day:"]
  for index, entry in bird.diary {
    is_sitting_on = index > 0
      and entry.outcome == :perched
      and bird.diary[index - 1].outcome == :perched
      and bird.diary[index - 1].patch == entry.patch
    if is_sitting_on { continue }
    time = "{entry.time.hour}:{(15 * entry.time.quarter).zero_pad(2)}"
    lines.push("{time.pad_start(7)}  {describe(flock, entry)}")
  }

  lines.join("\n")
}
