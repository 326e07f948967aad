// A run: one pair of orders, carried out week after week.
import ./game { Game, News, Orders, Refused }
import ./heading { Event, Order, stays_within_limits }
import ./hearing { listen }
import ./mountain { Side }

pub type Count = Int where 1 <= it <= 99

pub data Run {
  first_week: Int,
  count: Count,              // The weeks that were asked for.
  weeks: List<News>,         // Those that were played.
  refused: Refused? = none,  // The refusal that stopped it, if one did.
}

// Fails if the first week is refused.
pub fn play(edit game: Game, orders: Orders, count: Count) -> Run {
  proved require game.goes_on()
  claim succeeds == (old game).allows(orders)
  claim if fails { identical(game, old game) }
  claim if succeeds { follows_run(old game, game, orders, count) }
  claim if succeeds { is_news_between(old game, game, orders, result.weeks) }
  claim if succeeds {
    result.first_week == old game.weeks_worked + 1 and result.count == count
  }

  // The rule for stopping. While the game goes on, a run stops short only for one of these three
  // reasons. It never plays on past one, and `follows_run` says that of a refusal.
  claim if succeeds and result.weeks.size < count and game.goes_on() {
    not game.allows(orders)
      or result.weeks[result.weeks.size - 1].hires_ended
      or spec_has_warning(game, orders)
  }

  claim if succeeds { stops_when_hires_end(result.weeks) }
  claim if succeeds { stops_at_every_warning(old game, orders, result.weeks.size) }

  // The harms that must never happen. They're worded without that rule, so that a gap in it shows.
  claim if succeeds { no_unwarned_cave_in(result.weeks) }
  claim if succeeds {
    no_unwarned_digging_in_earshot(old game, orders, result.weeks.size)
  }

  first_week = game.weeks_worked + 1
  var weeks: List<News> = [game.play_week(orders)]
  while weeks.size < count and game.outcome() is none and not weeks[weeks.size - 1].hires_ended {
    invariant follows_run(old game, game, orders, count)
    invariant is_news_between(old game, game, orders, weeks)
    invariant weeks[weeks.size - 1].hires_ended or game.spec_rent() == (old game).spec_rent()

    // The prover can find this one, but only after a long search.
    invariant no_unwarned_digging_in_earshot(old game, orders, weeks.size)

    if game.refusal(orders) is some(refused) { return Run { first_week, count, weeks, refused } }

    if has_warning(game, orders) { break }

    weeks.push(game.play_week(orders))
  }

  Run { first_week, count, weeks }
}

// Whether the player has to see this week's report before these orders are carried out. It goes by
// what the report says and not by what would happen, or a stop would give a secret away.
fn has_warning(game: Game, orders: Orders) -> Bool {
  claim result == spec_has_warning(game, orders)

  is_crew_warned(game, :west, orders.west)
    or is_crew_warned(game, :east, orders.east)
    or is_digging_in_earshot(game, orders)
}

fn is_crew_warned(game: Game, side: Side, order: Order) -> Bool {
  heading = game.heading(side)
  if order != :line and heading.walls.may_fall() { return true }
  order == :dig and game.mountain.calls_for_warning(side, heading.depth(), game.known())
}

fn is_digging_in_earshot(game: Game, orders: Orders) -> Bool {
  (orders.west == :dig or orders.east == :dig)
    and listen(game.west.passage.course, game.east.passage.course) is not none
}

// The rest of this file is for the claims.

// The report has a warning that bears on these orders. `report.weekly` claims that it prints each.
spec fn spec_has_warning(game: Game, orders: Orders) -> Bool {
  (orders.west == :dig and game.nears_suspect_rock(:west))
    or (orders.east == :dig and game.nears_suspect_rock(:east))
    or ((orders.west == :dig or orders.east == :dig) and game.hears_hammers())
    or (orders.west != :line and game.west.walls.spec_may_fall())
    or (orders.east != :line and game.east.walls.spec_may_fall())
}

// Only the first week is played under a warning, even one that would have come to nothing.
spec fn stops_at_every_warning(start: Game, orders: Orders, weeks: Int) -> Bool {
  every at in 1..weeks {
    after_weeks(start, orders, at) is some(game) and not spec_has_warning(game, orders)
  }
}

pub spec fn stops_when_hires_end(weeks: [News]) -> Bool {
  every at in 1..weeks.size { not weeks[at - 1].hires_ended }
}

// A fault can burst or a roof fall only in the first week, whose report the player has seen.
pub spec fn no_unwarned_cave_in(weeks: [News]) -> Bool {
  every at in 1..weeks.size { not (caves_in(weeks[at].west) or caves_in(weeks[at].east)) }
}

spec fn caves_in(events: [Event]) -> Bool { events.has(:burst) or events.has(:roof_fell) }

// A passage grows within earshot of the other only in the first of these weeks, whose report the
// player has seen.
pub spec fn no_unwarned_digging_in_earshot(start: Game, orders: Orders, weeks: Int) -> Bool {
  every at in 1..weeks {
    after_weeks(start, orders, at) is some(before)
      and after_weeks(start, orders, at + 1) is some(after)
      and (not before.hears_hammers() or depths(after) == depths(before))
  }
}

spec fn depths(game: Game) -> (Int, Int) { (game.west.depth(), game.east.depth()) }

// From 1 to `count` weeks have passed, just as if these orders had been given for each.
pub spec fn follows_run(before: Game, after: Game, orders: Orders, count: Int) -> Bool {
  played = after.weeks_worked - before.weeks_worked
  1 <= played <= count
    and after.purse == before.purse - played * before.spec_rent()
    and after_weeks(before, orders, played) is some(expected)
    and identical(after, expected)
    and (played > 1 or stays_within_limits(before.west, after.west, orders.west))
    and (played > 1 or stays_within_limits(before.east, after.east, orders.east))
}

pub spec fn is_news_between(before: Game, after: Game, orders: Orders, weeks: [News]) -> Bool {
  weeks.size == after.weeks_worked - before.weeks_worked and every at, news in weeks {
    after_weeks(before, orders, at) is some(game)
      and game.goes_on()
      and single_week(game, orders) is some((_, expected))
      and news == expected
  }
}

// It's none if one of those weeks is refused, or comes after the game has ended.
spec fn after_weeks(start: Game, orders: Orders, weeks: Int) -> Game? {
  if weeks <= 0 { return start }
  before = try after_weeks(start, orders, weeks - 1)
  if not before.goes_on() { return none }
  (after, _) = try single_week(before, orders)
  after
}

// For the claims, which can't call a function that edits. It's none if the orders are refused.
fn single_week(before: Game, orders: Orders) -> (Game, News)? {
  proved require before.goes_on()

  var game = copy before
  news = game.play_week(orders) catch _ { return none }
  (game, news)
}
