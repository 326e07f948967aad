// Answers each of the player's lines.
import ./charts
import ./command
import ./game { Game, Orders }
import ./machines { Machine }
import ./mountain { Side }
import ./report
import ./runs {
  Count, follows_run, is_news_between, no_unwarned_digging_in_earshot, no_unwarned_cave_in,
  stops_when_hires_end,
}
import ./story
import ./wording { announces_breakthrough }

const help: Str = embed "help.txt"
const help_lines: List<Text> = help.lines().map(text => "{text}") + charts.section_key()

pub data Reply { lines: List<Text>, is_last: Bool = false }

pub fn opening(game: Game, seed: u32) -> List<Text> {
  claim ends_with(result, report.weekly(game))

  story.commission(game, seed) + charts.section_key() + report.weekly(game)
}

pub fn answer(edit game: Game, line: Str) -> Reply {
  proved require game.goes_on()
  claim announces_breakthrough(result.lines) == game.is_through()
  claim result.is_last == (not game.goes_on() or command.parse(line) returns :quit)

  // Orders are never asked for without that week's report.
  claim if game.goes_on() and game.weeks_worked != old game.weeks_worked {
    ends_with(result.lines, report.weekly(game))
  }

  // Time passes exactly when the line gives a legal pair of orders.
  claim (game.weeks_worked != old game.weeks_worked)
    == (command.parse(line) returns :work(orders, _) and (old game).allows(orders))

  // The reply then begins with all the news of the run. Only its first week can have a cave-in.
  claim if command.parse(line) returns :work(orders, _) and (old game).allows(orders) {
    any runs.play(_, _, _) returned run {
      is_news_between(old game, game, orders, run.weeks)
        and stops_when_hires_end(run.weeks)
        and no_unwarned_cave_in(run.weeks)
        and begins_with(result.lines, story.run_news(run))
    }
  }

  // No crew digs in a week whose report tells of hammers, unless that report was printed.
  claim if command.parse(line) returns :work(orders, _) {
    no_unwarned_digging_in_earshot(old game, orders, game.weeks_worked - old game.weeks_worked)
  }

  // Only a week takes from the purse, and each takes the rent of what was on hire.
  claim game.purse
    == old game.purse - (game.weeks_worked - old game.weeks_worked) * (old game).spec_rent()

  // Each crew gets its own order, and no other line does any work.
  claim if command.parse(line) returns :work(orders, count) and (old game).allows(orders) {
    follows_run(old game, game, orders, count)
  } else if command.parse(line) returns :steer(side, north) {
    game.is_steered(old game, side, north)
  } else if command.parse(line) returns :hire(side, machine) {
    game.follows_hire(old game, side, machine)
  } else if command.parse(line) returns :send_back(side, machine) {
    game.follows_return(old game, side, machine)
  } else {
    identical(game, old game)
  }

  asked = command.parse(line) catch mistake { return Reply { lines: [mistake.message] } }
  match asked {
    :work(orders, count) => work(edit game, orders, count)
    :steer(side, north) => {
      game.steer(side, north)
      crew_reply(side, report.steering(game.heading(side).passage.aim))
    }
    :hire(side, machine) => hire(edit game, side, machine)
    :send_back(side, machine) => send_back(edit game, side, machine)
    :report => Reply { lines: report.weekly(game) }
    :help => Reply { lines: help_lines }
    :quit => Reply { lines: ["You leave the mountain to someone else."], is_last: true }
  }
}

spec fn begins_with(lines: [Text], first: [Text]) -> Bool {
  first.size <= lines.size and lines[..first.size] == first
}

spec fn ends_with(lines: [Text], last: [Text]) -> Bool {
  last.size <= lines.size and lines[lines.size - last.size..] == last
}

fn work(edit game: Game, orders: Orders, count: Count) -> Reply {
  proved require game.goes_on()
  claim announces_breakthrough(result.lines) == game.is_through()

  run = runs.play(edit game, orders, count) catch refused {
    return Reply { lines: [story.refusal(refused), "Give both orders again."] }
  }

  news = story.run_news(run)
  match game.outcome() {
    some(outcome) => Reply { lines: news + story.ending(game, outcome), is_last: true }
    none => Reply { lines: news + story.early_stop(run) + report.weekly(game) }
  }
}

fn hire(edit game: Game, side: Side, machine: Machine) -> Reply {
  game.hire(side, machine) catch refusal { return crew_reply(side, refusal.message) }
  crew_reply(side, "Hired the {machine.name}.")
}

fn send_back(edit game: Game, side: Side, machine: Machine) -> Reply {
  game.send_back(side, machine) catch refusal { return crew_reply(side, refusal.message) }
  crew_reply(side, "Returned the {machine.name}.")
}

fn crew_reply(side: Side, message: Str) -> Reply { Reply { lines: ["{side.title}: {message}"] } }
