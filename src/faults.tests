// When a fault bursts, and when the geologist warns of one.
import random
import ./game { Game }
import ./haphazard { can_play_on, haphazard_orders, hire_haphazardly }
import ./logbook { Logbook }
import ./mountain { Side }
import ./report
import ./transcript { burst, fault_warning, flood, news_of, outlook_of, struck, type_lines }

test "a fault that the other crew has probed doesn't burst" {
  var game = Game(44)
  printed = type_lines(
    edit game,
    "d, d, d, d, pr l, d pr, d, d, d, l d, d, pr d, d s, d l, l d, d l, d, s d, d, l d, d, d, "
      + "l d, d, d pr, s, d, d",
  )
  expect news_of(printed, :west)[..2] == ["Dug about 31 m.", struck]
  expect not printed.has("West: {burst}") and not printed.has("West: {flood}")
}

test "a probe into the far side of a fault tames all of it, though the rest is still suspect" {
  var game = Game(127)
  before = type_lines(
    edit game,
    "d, d, d, d, l, d, d l, d pr, d, d, pr d, d l, d pu, d, d, d l, pr d, l d, d, d, l d, d, d, "
      + "d, d, pr d",
  )
  expect before.has("== Week 27 of 34 ==") and outlook_of(before, :east) == [fault_warning]
  printed = type_lines(edit game, "l d")
  expect news_of(printed, :east) == ["Dug about 34 m.", "Struck sandstone.", struck]
}

test "West's probe serves East in the same week" {
  var game = Game(5)
  printed = type_lines(
    edit game,
    "d, d, d, d, d, d pr, d l, d, d, pr d, d, d l, d, l d, d, d, l d, d, d, d, l d, d, d, d l, "
      + "pr d",
  )
  expect news_of(printed, :east) == ["Dug about 37 m.", struck]
}

test "East's probe comes too late for West in the same week" {
  var game = Game(143)
  before = type_lines(
    edit game,
    "d, d, pr d, d, l d, d, d, l d, d, d, d, d pr, d l, d, d, d, d, d, d, d, d, d, d, d, d",
  )
  expect outlook_of(before, :west) == [fault_warning]
  printed = type_lines(edit game, "d pr")
  expect news_of(printed, :west) == ["Dug about 48 m.", struck, burst, flood]
}

test "a fault that both crews strike in one week bursts on West alone" {
  var game = Game(91)
  printed = type_lines(
    edit game,
    "d, d, d, l pr, d l, d, d, pr d, d, d, d, l d, d, d, l d, d, d, d, d, l, d, d, l d, d, d, d, d",
  )
  expect news_of(printed, :west) == ["Dug about 17 m.", struck, burst, flood]
  expect news_of(printed, :east) == ["Dug about 26 m.", struck]
}

test "a fault bursts exactly when it's struck with no metre of it known" (seed: u32) {
  hires = each(false, true)
  var game = Game(seed), logbook = Logbook(game.mountain), rng = random.new(seed)
  while can_play_on(game) {
    if hires { hire_haphazardly(edit game, edit rng) }
    news = game.play_week(haphazard_orders(game, edit rng))
    for (side, events) in [(Side.west, news.west), (Side.east, news.east)] {
      match logbook.record(side, events) {
        some(metres) => expect events.has(:burst) and events.has(:dug(metres))
        none => expect not events.has(:burst)
      }
    }
  }
}

test "the geologist doesn't warn of rock that the other crew has probed" {
  var game = Game(73)
  printed = type_lines(
    edit game,
    "d, d, d, pr d, d pr, d, d, d, l d, d l, d pu, d, d, d l, d, l d, d, l d, d, d, d, pr l, pr d",
  )
  expect printed.has("== Week 24 of 32 ==")
  expect outlook_of(printed, :west) == ["Probed for 250 m ahead."]
  expect outlook_of(printed, :east) == []
}

test "a report warns exactly of unknown suspect rock ahead, and so of every burst" (seed: u32) {
  hires = each(false, true)
  var game = Game(seed), logbook = Logbook(game.mountain), rng = random.new(seed)
  while can_play_on(game) {
    if hires { hire_haphazardly(edit game, edit rng) }
    printed = report.weekly(game)
    for side in Side.all {
      metres = logbook.probed_ahead(side)
      expected: List<Text> = if logbook.calls_for_warning(side) {
        [fault_warning]
      } else if metres > 0 {
        ["Probed for {metres} m ahead."]
      } else {
        []
      }

      expect outlook_of(printed, side) == expected
    }

    news = game.play_week(haphazard_orders(game, edit rng))
    for (side, events) in [(Side.west, news.west), (Side.east, news.east)] {
      if events.has(:burst) { expect outlook_of(printed, side) == [fault_warning] }
      _ = logbook.record(side, events)
    }
  }
}
