// A run: one pair of orders, carried out week after week.
import ./game { Game, News, Orders, Refused }
import ./heading { Event, Order, stays_within_limits }
import ./hearing { listen }
import ./mountain { Side }

pub type Count = Int where 1 <= it <= 99

pub data Run {
  first_week: Int,
  count: Count,              // The weeks that were asked for.
  weeks: List<News>,         // Those that were played.
  refused: Refused? = none,  // The refusal that stopped it, if one did.
}

// Fails if the first week is refused.
pub fn play(edit game: Game, orders: Orders, count: Count) -> Run {
  proved require game.goes_on()
  claim succeeds == (old game).allows(orders)
  claim if fails { identical(game, old game) }
  claim if succeeds { follows_run(old game, game, orders, count) }
  claim if succeeds { is_news_between(old game, game, orders, result.weeks) }
  claim if succeeds { stops_in_time(result.weeks) }
  claim if succeeds { heeds_hammers(old game, orders, result.weeks.size) }
  claim if succeeds {
    result.first_week == old game.weeks_worked + 1 and result.count == count
  }

  // It stops early only for one of these reasons.
  claim if succeeds and result.weeks.size < count and game.goes_on() {
    not game.allows(orders)
      or result.weeks[result.weeks.size - 1].hires_ended
      or calls_for_stop(game, orders)
  }

  // And it never goes on past a warning, even one that would have come to nothing.
  claim if succeeds { heeds_warnings(old game, orders, result.weeks.size) }

  first_week = game.weeks_worked + 1
  var weeks: List<News> = [game.play_week(orders)]
  while weeks.size < count and game.outcome() is none and not weeks[weeks.size - 1].hires_ended {
    invariant follows_run(old game, game, orders, count)
    invariant is_news_between(old game, game, orders, weeks)
    invariant weeks[weeks.size - 1].hires_ended or game.spec_rent() == (old game).spec_rent()

    if game.refusal(orders) is some(refused) { return Run { first_week, count, weeks, refused } }

    if is_warned(game, :west, orders.west) or is_warned(game, :east, orders.east) { break }

    weeks.push(game.play_week(orders))
  }

  Run { first_week, count, weeks }
}

// Whether the player has to see this week's report before the crew carries out its order. It goes
// by what the report says and not by what would happen, or a stop would give a secret away.
fn is_warned(game: Game, side: Side, order: Order) -> Bool {
  heading = game.heading(side)
  if order != :line and heading.walls.may_fall() { return true }
  if order != :dig { return false }
  game.mountain.calls_for_warning(side, heading.depth(), game.known())
    or listen(game.west.passage.course, game.east.passage.course) is not none
}

// The report has a warning that bears on these orders. `report.weekly` claims that it prints each.
spec fn calls_for_stop(game: Game, orders: Orders) -> Bool {
  (orders.west == :dig and game.nears_suspect_rock(:west))
    or (orders.east == :dig and game.nears_suspect_rock(:east))
    or ((orders.west == :dig or orders.east == :dig) and game.hears_hammers())
    or (orders.west != :line and game.west.walls.spec_may_fall())
    or (orders.east != :line and game.east.walls.spec_may_fall())
}

spec fn heeds_warnings(start: Game, orders: Orders, weeks: Int) -> Bool {
  every at in 1..weeks {
    after_weeks(start, orders, at) is some(game) and not calls_for_stop(game, orders)
  }
}

// From 1 to `count` weeks have passed, just as if these orders had been given for each.
pub spec fn follows_run(before: Game, after: Game, orders: Orders, count: Int) -> Bool {
  played = after.weeks_worked - before.weeks_worked
  1 <= played <= count
    and after.purse == before.purse - played * before.spec_rent()
    and after_weeks(before, orders, played) is some(expected)
    and identical(after, expected)
    and (played > 1 or stays_within_limits(before.west, after.west, orders.west))
    and (played > 1 or stays_within_limits(before.east, after.east, orders.east))
}

pub spec fn is_news_between(before: Game, after: Game, orders: Orders, weeks: [News]) -> Bool {
  weeks.size == after.weeks_worked - before.weeks_worked and every at, news in weeks {
    after_weeks(before, orders, at) is some(game)
      and game.goes_on()
      and single_week(game, orders) is some((_, expected))
      and news == expected
  }
}

// No week follows the end of every hire. A fault can burst or a roof fall only in the first, whose
// report the player has seen.
pub spec fn stops_in_time(weeks: [News]) -> Bool {
  every at in 1..weeks.size {
    not (weeks[at - 1].hires_ended or caves_in(weeks[at].west) or caves_in(weeks[at].east))
  }
}

spec fn caves_in(events: [Event]) -> Bool { events.has(:burst) or events.has(:roof_fell) }

// A passage grows within earshot of the other only in the first of these weeks, whose report the
// player has seen.
pub spec fn heeds_hammers(start: Game, orders: Orders, weeks: Int) -> Bool {
  every at in 1..weeks {
    after_weeks(start, orders, at) is some(before)
      and after_weeks(start, orders, at + 1) is some(after)
      and (not before.hears_hammers() or depths(after) == depths(before))
  }
}

spec fn depths(game: Game) -> (Int, Int) { (game.west.depth(), game.east.depth()) }

// It's none if one of those weeks is refused, or comes after the game has ended.
spec fn after_weeks(start: Game, orders: Orders, weeks: Int) -> Game? {
  if weeks <= 0 { return start }
  before = try after_weeks(start, orders, weeks - 1)
  if not before.goes_on() { return none }
  (after, _) = try single_week(before, orders)
  after
}

// For the claims, which can't call a function that edits. It's none if the orders are refused.
fn single_week(before: Game, orders: Orders) -> (Game, News)? {
  proved require before.goes_on()

  var game = copy before
  news = game.play_week(orders) catch _ { return none }
  (game, news)
}
