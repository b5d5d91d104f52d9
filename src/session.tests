// The help. The other commands have their tests in sessions/, by subject.
import ./player { last_answer }

test "the help lists every command, and explains mess" {
  expect "Help:\n" + last_answer(["help"]) == """
    Help:
      round ada 9-12 B4 C2  walk these stops in a loop, a patch every 15 minutes
      rest ada [9-12]       give a sweeper these hours off, or the whole day
      bin E2                hire a bin, which serves its patch and those beside it
      unbin E2              send a bin back
      today rest ada        give any of those four orders for today only
      today clear           go back to the standing orders
      ask bakery B1         hear what a trader would want for moving there
      offer bakery B1 15    offer pounds for it; they may take less than they ask
      undo                  take back this morning's last order or deal
      go                    open the market, and see the evening's maps
      plan                  the standing orders
      route                 where each sweeper will be, every 15 minutes
      report                last evening's maps again
      look F4               the same day on one patch, hour by hour
      stalls                who sells what, where and when
      habits                where and when the flock expects to eat
      birds                 the pigeons by name
      watch Dot             where one pigeon went, and why
      map                   the square
      help                  this list
      quit                  leave the game

    The market is open from 7 to 19. A round replaces that sweeper's orders for
    those hours only. Sweepers clean each patch that they cross, and empty its bin.
    Name a stop twice to linger there. A bin holds 30 pieces, and costs £3 a day.
    Of two bins that are equally near, people use the one that plan lists first.
    A scrap is 1 point of mess, and a dropping is 2, or 4 at a stall or a seat.
    There are seats at F2, B4 and F4. People overlook 3 points, and a patch with
    no more than that is presentable.
    On a map, 2h means 200 to 299, and ## means 1,000 or more.
    """
}

// The counts below 2,000 that a map draws with this mark.
fn counts_drawn_as(mark: Str) -> List<Int> {
  List
    .filled_by(2000, count => count)
    .filter(count => maps.counts("", _ => count)[2].ends_with(mark))
}

test "the help gives the very counts that a map draws with each mark" {
  (hundreds, many) = (counts_drawn_as("2h"), counts_drawn_as("##"))
  expect help().contains("2h means {hundreds[0]} to {hundreds[hundreds.size - 1]},")
  expect help().contains("## means {many[0].with_commas()} or more")
  expect many[0] + many.size == 2000
}

test "the help names the very patches that have seats" {
  [a, b, c] =
    square.patches.filter(square.has_seats).map(patch_name) else panic("there are three seats")
  expect help().contains("There are seats at {a}, {b} and {c}.")
}
