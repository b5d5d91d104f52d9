// Turns a line that the player typed into a command.
import ./game { Order }
import ./hours { Span, closing, opening }
import ./square { Patch }
import ./sweepers { Sweeper }

// Something to look at, which never changes the game.
pub type Query = help | map | plan | report

pub type Command = give(Order) | show(Query) | go | quit

pub data Mistake { advice: Text }

pub table Verb | usage: Str             | purpose: Str {
  round        | "round ada 9-12 B4 C2" | "walk these stops in a loop, sweeping a patch every 15 minutes"
  rest         | "rest ada [9-12]"      | "give a sweeper these hours off, or the whole day"
  bin          | "bin E2"               | "hire a bin, which catches rubbish on its patch and next to it"
  unbin        | "unbin E2"             | "send a bin back"
  go           | "go"                   | "open the market, and see the evening's maps"
  plan         | "plan"                 | "the standing orders"
  report       | "report"               | "last evening's maps again"
  map          | "map"                  | "the square"
  help         | "help"                 | "this list"
  quit         | "quit"                 | "leave the game"
}

fn patch(word: Str) -> Patch {
  square.parse_patch(word) else fail Mistake { advice: "Patches run from A1 to G5." }
}

fn sweeper(word: Str) -> Sweeper {
  Sweeper.from_name(word) else fail Mistake { advice: "The sweepers are Ada, Bram and Cleo." }
}

fn span(word: Str) -> Span {
  hours.parse_span(word) else fail Mistake {
    advice: "Give whole hours from {opening} to {closing}, the earlier first, as in 9-14.",
  }
}

pub fn parse(line: Str) -> Command {
  lowered = line.lower_ascii()
  words = lowered.words().list()
  verb = Verb.from_name(words.first() else "")
    else fail Mistake { advice: "That isn't a command. Type help to list them." }
  match (verb, words[1..]) {
    (:round, [who, when, _, ..]) =>
      :give(:round(sweeper(who), span(when), words[3..].map(word => patch(word))))
    (:rest, [who]) => :give(:rest(sweeper(who), Span { from: opening, until: closing }))
    (:rest, [who, when]) => :give(:rest(sweeper(who), span(when)))
    (:bin, [place]) => :give(:place_bin(patch(place)))
    (:unbin, [place]) => :give(:remove_bin(patch(place)))
    (:go, []) => :go
    (:plan, []) => :show(:plan)
    (:report, []) => :show(:report)
    (:map, []) => :show(:map)
    (:help, _) => :show(:help)
    (:quit, []) => :quit
    else => fail Mistake { advice: "Write it like this: {verb.usage}" }
  }
}
