// Turns a line that the player typed into a command.
import ./hours { Span, closing, opening }
import ./orders { Order, Term }
import ./square { Patch }
import ./stalls { Stall }
import ./sweepers { Sweeper }

// Something to look at, which never changes the game.
pub type Query =
  | help
  | map
  | plan
  | route
  | report
  | look(Patch)
  | stalls
  | price(Stall, Patch)
  | birds
  | habits
  | diary(name: Text)

pub type Command =
  | give(Order, Term)
  | clear_today
  | offer(Stall, Patch, pounds: Size)
  | undo
  | show(Query)
  | go
  | quit

pub data Mistake { advice: Text }

// The ways to write a command, as the help lists them. `verb` is the word that a form begins with.
pub table Form | usage: Str             | purpose: Str                     | verb: Str = name {
  round        | "round ada 9-12 B4 C2" | "walk these stops in a loop, a patch every 15 minutes"
  rest         | "rest ada [9-12]"      | "give a sweeper these hours off, or the whole day"
  bin          | "bin E2"               | "hire a bin, which serves its patch and those beside it"
  unbin        | "unbin E2"             | "send a bin back"
  today        | "today rest ada"       | "give any of those four orders for today only"
  today_clear  | "today clear"          | "go back to the standing orders" | "today"
  ask          | "ask bakery B1"        | "hear what a trader would want for moving there"
  offer        | "offer bakery B1 15"   | "offer pounds for it; they may take less than they ask"
  undo         | "undo"                 | "take back this morning's last order or deal"
  go           | "go"                   | "open the market, and see the evening's maps"
  plan         | "plan"                 | "the standing orders"
  route        | "route"                | "where each sweeper will be, every 15 minutes"
  report       | "report"               | "last evening's maps again"
  look         | "look F4"              | "the same day on one patch, hour by hour"
  stalls       | "stalls"               | "who sells what, where and when"
  habits       | "habits"               | "where and when the flock expects to eat"
  birds        | "birds"                | "the pigeons by name"
  watch        | "watch Dot"            | "where one pigeon went, and why"
  map          | "map"                  | "the square"
  help         | "help"                 | "this list"
  quit         | "quit"                 | "leave the game"
}

// The form that's named after this verb. It stands for all of the verb's forms.
fn main_form(verb: Str) -> Form? {
  form = try Form.from_name(verb)
  if form.verb == verb { form } else { none }
}

fn patch(word: Str) -> Patch {
  square.parse_patch(word) else fail Mistake { advice: "Patches run from A1 to G5." }
}

fn sweeper(word: Str) -> Sweeper {
  Sweeper.from_name(word) else fail Mistake { advice: "The sweepers are Ada, Bram and Cleo." }
}

fn stall(word: Str) -> Stall {
  Stall.from_name(word)
    else fail Mistake { advice: "There's no such stall. Type stalls to list them." }
}

fn pounds(word: Str) -> Size {
  if word.trim_prefix("£").to_int() is some(number) and Size.of(number) is some(amount) {
    return amount
  }

  fail Mistake { advice: "Offer a whole number of pounds that you could pay." }
}

fn span(word: Str) -> Span {
  hours.parse_span(word) else fail Mistake {
    advice: "Give whole hours from {opening} to {closing}, the earlier first, as in 9-14.",
  }
}

fn miswritten(example: Str) -> Mistake { Mistake { advice: "Write it like this: {example}" } }

fn order(form: Form, details: [Str], example: Str) -> Order {
  match (form, details) {
    (:round, [who, when, _, ..]) =>
      :round(sweeper(who), span(when), details[2..].map(word => patch(word)))
    (:rest, [who]) => :rest(sweeper(who), Span { from: opening, until: closing })
    (:rest, [who, when]) => :rest(sweeper(who), span(when))
    (:bin, [place]) => :place_bin(patch(place))
    (:unbin, [place]) => :remove_bin(patch(place))
    else => fail miswritten(example)
  }
}

pub fn parse(line: Str) -> Command {
  lowered = line.lower_ascii()
  words = lowered.words().list()
  form = main_form(words.first() else "")
    else fail Mistake { advice: "That isn't a command. Type help to list them." }
  match (form, words[1..]) {
    (:round | :rest | :bin | :unbin, details) =>
      :give(order(form, details, form.usage), :from_now_on)
    (:today, ["clear"]) => :clear_today
    (:today, [word, ..])
      if main_form(word) is some(inner) and inner is :round | :rest | :bin | :unbin =>
        :give(order(inner, words[2..], "today {inner.usage}"), :today_only)
    (:ask, [what, place]) => :show(:price(stall(what), patch(place)))
    (:offer, [what, place, amount]) => :offer(stall(what), patch(place), pounds(amount))
    (:undo, []) => :undo
    (:stalls, []) => :show(:stalls)
    (:habits, []) => :show(:habits)
    (:birds, []) => :show(:birds)
    (:watch, [name]) => :show(:diary(name))
    (:go, []) => :go
    (:plan, []) => :show(:plan)
    (:route, []) => :show(:route)
    (:report, []) => :show(:report)
    (:look, [place]) => :show(:look(patch(place)))
    (:map, []) => :show(:map)
    (:help, _) => :show(:help)
    (:quit, []) => :quit
    else => fail miswritten(form.usage)
  }
}
