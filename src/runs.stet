// A run: one pair of orders, carried out week after week.
import ./game { Game, News, Orders, Refused }
import ./heading { Order }
import ./mountain { Side }

pub type Count = Int where 1 <= it <= 99

pub data Run {
  first_week: Int,
  count: Count,              // The weeks that were asked for.
  weeks: List<News>,         // Those that were played.
  refused: Refused? = none,  // The refusal that stopped it, if one did.
}

// Fails if the first week is refused.
pub fn play(edit game: Game, orders: Orders, count: Count) -> Run {
  proved require game.goes_on()

  first_week = game.weeks_worked + 1
  var weeks: List<News> = [game.play_week(orders)]
  while weeks.size < count and game.outcome() is none and not weeks[weeks.size - 1].hires_ended {
    if game.refusal(orders) is some(refused) { return Run { first_week, count, weeks, refused } }

    // No fault may burst without a warning, so the player has to see this week's report.
    if risks_burst(game, :west, orders.west) or risks_burst(game, :east, orders.east) { break }

    weeks.push(game.play_week(orders))
  }

  Run { first_week, count, weeks }
}

// It goes by the warning and not by the real rock, or a stop would give a fault away.
fn risks_burst(game: Game, side: Side, order: Order) -> Bool {
  order == :dig and game.mountain.calls_for_warning(side, game.heading(side).depth(), game.known())
}
