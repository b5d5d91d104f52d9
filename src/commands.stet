// Turns a line that the player typed into a command.

// Something to look at, which never changes the game.
pub type Query = map

pub type Command = show(Query) | go | quit

pub data Mistake { advice: Text }

pub fn parse(line: Str) -> Command {
  lowered = line.lower_ascii()
  match lowered.words().list() {
    ["map"] => :show(:map)
    ["go"] => :go
    ["quit"] => :quit
    else => fail Mistake { advice: "Type map, go or quit." }
  }
}
