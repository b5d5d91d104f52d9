// The conversation with the player: a line comes in, and text goes out.
import ./bins
import ./birdwatching
import ./commands { Form, Query }
import ./complaints
import ./contract
import ./dialogue
import ./game { Game, Refusal }
import ./hours
import ./maps
import ./orders { Order, Term }
import ./plans
import ./reports
import ./square { Patch, patch_name }
import ./stalls { Stall }

pub data Answer { text: Text, is_last: Bool = false }

pub fn welcome(game: Game) -> Text uses nothing {
  """
    KEEPER OF THE SQUARE (seed {game.seed})

    For {contract.season_days} days, the town will pay you £{contract.daily_fee} a day, less £1 for each complaint.
    Sweepers and bins come out of your purse, and what's left at the end is yours.
    {contract.warnings_for_dismissal} days running with {contract.complaints_for_warning} complaints or more, and you're out.

    Pigeons eat crumbs for nothing, but they remember where and when they ate, and
    they foul whatever is beneath their perches. Sweepers shoo them off.

    {maps.overview(game.world, game.plan.today().bins)}

    The last keeper's orders stand until you change them:
    {plans.all_orders(game)}

    Type report for last night's maps, help for the commands, or go to begin.

    {reports.morning(game)}
    """
}

const command_list: Text =
  Form.all.map(form => "  {form.usage.pad_end(22)}{form.purpose}").join("\n")

fn help() -> Text {
  """
    {command_list}

    The market is open from {hours.opening} to {hours.closing}. A round replaces that sweeper's orders for
    those hours only. Sweepers clean each patch that they cross, and empty its bin.
    Name a stop twice to linger there. A bin holds {bins.capacity} pieces, and costs £{contract.bin_rent} a day.
    Of two bins that are equally near, people use the one that plan lists first.
    A scrap is 1 point of mess, and a dropping is {complaints.dropping_points}, or {complaints.dropping_points_by_food} at a stall or a seat.
    There are seats at F2, B4 and F4. People overlook {complaints.overlooked_mess} points, and a patch with
    no more than that is presentable.
    On a map, 2h means 200 to 299, and ## means 1,000 or more.
    """
}

fn show(game: Game, query: Query) -> Text {
  match query {
    :help => help()
    :map => maps.overview(game.world, game.plan.today().bins)
    :plan => plans.all_orders(game)
    :route => plans.route(game.plan.today().crew)
    :report => reports.evening(game)
    :look(patch) => reports.patch_by_hour(game, patch)
    :habits => birdwatching.habits(game.world.flock)
    :birds => birdwatching.roll_call(game.world.flock)
    :diary(name) => {
      bird =
        game.world.flock.named(name) else return "No pigeon has that name. Type birds to list them."
      birdwatching.diary(game.world.flock, bird)
    }
    :stalls => dialogue.stalls(game)
    :price(stall, to) => {
      pitch = game.open_talks(stall, to) catch refusal { return explain(game, refusal) }
      dialogue.quote(game, pitch, to)
    }
  }
}

fn explain(game: Game, refusal: Refusal) -> Text {
  match refusal {
    :has_bin(patch) => "There's already a bin at {patch_name(patch)}."
    :has_no_bin(patch) => "There's no bin at {patch_name(patch)}."
    :cannot_afford(pounds) => "That would cost £{pounds}, and you have only £{game.purse}."
    :not_arrived(stall) => "{stall.trader} won't be here until day {stall.first_day}."
    :done_talking(stall) => "{stall.trader} has done enough talking for today."
    :no_room(patch) => "There's no room for a stall at {patch_name(patch)}."
    :nothing_to_undo => "There's nothing to undo this morning."
  }
}

fn confirm(game: Game, order: Order) -> Text {
  change = match order {
    :round(sweeper, _, _) | :rest(sweeper, _) => plans.rota(game, sweeper)
    :place_bin(_) | :remove_bin(_) => plans.bins(game)
  }

  "{change}\n{plans.cost(game)}"
}

fn give(edit game: Game, order: Order, term: Term) -> Text {
  game.obey(order, term) catch refusal { return explain(game, refusal) }
  confirm(game, order)
}

fn offer(edit game: Game, stall: Stall, to: Patch, pounds: Size) -> Text {
  reply = game.offer(stall, to, pounds) catch refusal { return explain(game, refusal) }
  said = dialogue.reply(stall, to, pounds, reply)
  if reply == :deal { "{said}\n{plans.cost(game)}" } else { said }
}

fn undo(edit game: Game) -> Text {
  act = game.undo() catch refusal { return explain(game, refusal) }
  match act {
    :order(order) => "Taken back.\n{confirm(game, order)}"
    :clear_today => "Taken back.\n{plans.all_orders(game)}"
    :deal(from, pounds) => "{dialogue.refund(from, pounds)}\n{plans.cost(game)}"
  }
}

fn play_day(edit game: Game) -> Answer {
  game.play_day() catch refusal {
    return Answer { text: "{explain(game, refusal)} Rest a sweeper or send back a bin." }
  }

  next = if game.ending() is some(ending) {
    reports.ending(game, ending)
  } else {
    reports.morning(game)
  }

  Answer { text: "{reports.evening(game)}\n\n{next}", is_last: game.ending() is not none }
}

// It uses no clock, no files and no fresh random numbers, so the same lines give the same game.
pub fn respond(edit game: Game, line: Str) -> Answer uses nothing {
  // Looking is free, and so is a mistake.
  claim if commands.parse(line) fails _ { identical(game, old game) }
  claim if commands.parse(line) returns :show(_) { identical(game, old game) }

  // Only `go` changes a bird or the mess, and then by just one day.
  claim game.is_undisturbed_since(old game)
    or (commands.parse(line) returns :go and game.is_a_day_after(old game))
  claim game.last_evening.day == old game.last_evening.day or commands.parse(line) returns :go

  // Apart from `undo`, only an order without `today` changes the standing orders.
  claim if commands.parse(line) returns :give(order, :from_now_on) {
    game.plan.standing.is_after(old game.plan.standing, order)
  } else {
    game.plan.standing == old game.plan.standing or commands.parse(line) returns :undo
  }

  // With that word or without, an order does the same to today's orders. Apart from `today clear`
  // and `undo`, nothing else changes them until they've been played.
  claim if commands.parse(line) returns :give(order, _) {
    game.plan.today().is_after((old game).plan.today(), order)
  } else if commands.parse(line) returns :clear_today
      or game.last_evening.day != old game.last_evening.day {
    game.plan.today() == game.plan.standing
  } else {
    game.plan.today() == (old game).plan.today() or commands.parse(line) returns :undo
  }

  claim game.last_evening.day == old game.last_evening.day
    or game.last_evening.log.has_followed((old game).plan.today())

  // Each order that's accepted and each deal is a step, and `undo` takes back the last. No other
  // line of the morning's touches the steps, or anything that `undo` would put back.
  claim if commands.parse(line) returns command {
    match command {
      :give(order, _) => game.has_recorded(old game, :order(order))
        or (identical(game, old game) and game.plan.today().is_as_asked(order))
      :clear_today => game.has_recorded(old game, :clear_today)
      :offer(stall, _, pounds) => game.has_taken_no_step_since(old game)
        or ((old game.world.market).pitch_of(stall) is some(from)
          and game.has_recorded(old game, :deal(from, pounds)))
      :undo => if (old game.steps).is_empty() {
        identical(game, old game)
      } else {
        game.has_undone(old game)
      }
      :go => identical(game, old game) or (game.is_a_day_after(old game) and game.steps.is_empty())
      :show(_) | :quit => identical(game, old game)
    }
  }

  // No line but `go` takes back a price that a trader has named.
  claim game.has_kept_prices_of(old game) or commands.parse(line) returns :go

  // Apart from a day's own cost and a refund, the purse only pays the sum that an offer named.
  claim game.purse == old game.purse
    or commands.parse(line) returns :go | :undo
    or (commands.parse(line) returns :offer(_, _, pounds) and game.purse == old game.purse - pounds)

  command = commands.parse(line) catch mistake { return Answer { text: mistake.advice } }
  match command {
    :give(order, term) => Answer { text: give(edit game, order, term) }
    :clear_today => {
      game.clear_today()
      Answer { text: plans.all_orders(game) }
    }
    :offer(stall, to, pounds) => Answer { text: offer(edit game, stall, to, pounds) }
    :undo => Answer { text: undo(edit game) }
    :show(query) => Answer { text: show(game, query) }
    :go => play_day(edit game)
    :quit => Answer { text: "You hang up your broom, with £{game.purse}.", is_last: true }
  }
}
