// What the traders say.
import ./game { Game }
import ./haggling { Concern, Reply }
import ./hours { closing, opening }
import ./square { Patch, patch_name }
import ./stalls { Pitch, Stall }

fn remark(stall: Stall, concern: Concern, is_better: Bool) -> Text {
  spot = haggling.favourite(stall).title
  match (concern, is_better) {
    (:passers_by, true) => "There's more passing trade."
    (:passers_by, false) => "I'd lose passing trade."
    (:perch, true) => "No more pigeons overhead!"
    (:perch, false) => "With pigeons sitting right over me?"
    (:droppings, true) => "It's cleaner than here."
    (:droppings, false) => "Have you seen the state of it?"
    (:rivals, true) => "Less competition, too."
    (:rivals, false) => "I'd have the competition at my elbow."
    (:favourite_spot, true) => "I've always fancied being by {spot}."
    (:favourite_spot, false) => "I'd miss {spot}."
  }
}

pub fn quote(game: Game, pitch: Pitch, to: Patch) -> Text {
  proved require game.world.market.is_free(to)

  stall = pitch.stall
  var lines: List<Text> = ["{stall.trader} looks over {patch_name(to)}."]
  for concern in Concern.all {
    gain = haggling.gain(game.world.market, game.world.droppings, pitch, to, concern)
    if gain != 0 { lines.push("  \"{remark(stall, concern, gain > 0)}\"") }
  }

  if game.traders.talks_with(stall).grudge > 0 {
    lines.push("  \"And I haven't forgotten that offer.\"")
  }

  price = game.asking_price(pitch, to)
  lines.push(if price == 0 { "  \"I'd go for nothing.\"" } else { "  \"I'd want £{price}.\"" })
  lines.push("To close the deal: offer {stall.name} {patch_name(to)} {price}")
  lines.join("\n")
}

pub fn reply(stall: Stall, to: Patch, offer: Int, reply: Reply) -> Text {
  match reply {
    :deal => "{stall.trader} shakes on £{offer}, and wheels the stall to {patch_name(to)}."
      + "\nNobody tells the pigeons."
    :counter(pounds) => "{stall.trader} frowns. \"Make it £{pounds}. I'll hear one more offer.\""
    :walks_off => "{stall.trader} turns away. \"Try me tomorrow.\""
    :insulted => "{stall.trader} is insulted, and won't forget it. \"Good day to you.\""
  }
}

pub fn refund(from: Pitch, pounds: Int) -> Text {
  "{from.stall.trader} wheels the stall back to {patch_name(from.patch)}, and returns your £{pounds}."
}

table busyness_mark(busyness: Int) -> Str {
  0     => " "
  1..=2 => "."
  3..=5 => "o"
  else  => "O"
}

// Lists the stalls, with the hours when each is busy.
pub fn stalls(game: Game) -> Text {
  var header = "Stall    Trader      At  Edible "
  for hour in opening..closing { header.add("{hour}".pad_start(3)) }

  var lines: List<Text> = [header]
  for pitch in game.world.market.pitches {
    stall = pitch.stall
    edible = "{(100.0 * stall.edible).to_fixed(0)}%"
    var line = "{stall.name.pad_end(9)}{stall.trader.pad_end(12)}{patch_name(pitch.patch)}"
    line.add("{edible.pad_start(8)} ")
    for hour in opening..closing { line.add(busyness_mark(stall.busyness(hour)).pad_start(3)) }
    lines.push(line.trim_end())
  }

  lines.join("\n")
}
