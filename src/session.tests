// The opening, and the replies that take no time. Tests of whole games are filed by subject, as in
// faults.tests and endings.tests.
import ./mountain { Stretch }
import ./samples { mountain_of }
import ./transcript { type_lines }

test "the commission names the high portal, and places each suspect stretch from both ends" {
  high_portal = each(Side.all)
  mountain = mountain_of(:limestone, high_portal, [Stretch { from: 150, to: 350 }])
  told = opening(Game.under(mountain, 1), 1)
  expect told.has(
    "The {high_portal.name} portal is 36 m higher, so water will run down to that crew's face."
  )
  expect told.has("  150 to 350 m from the west (1450 to 1650 m from the east)")
}

test "the opening mentions the purse and hire, and help gives each machine's rent" {
  var game = Game(12)
  expect opening(game, 12)
    .has(`You have a purse of £2,000 for machines, out of your fee: "hire west drills".`)
  printed = type_lines(edit game, "help")
  for machine in Machine.all {
    expect printed.any(line => line.starts_with("  {machine.name.pad_end(8)}£{machine.rent}. "))
  }
}

test "help explains the count, what stops a run, and what a roof's safe weeks cover" {
  var game = Game(12)
  printed = type_lines(edit game, "help")
  expect printed.any(line => line.starts_with("Add a count of 1 to 99"))
  for words in [
    "- the geologist has a warning",
    "- hammers are heard",
    "- a roof may fall",
    "covers only ground that's already open",
    "digging into weaker rock can shorten it",
  ] {
    expect printed.any(line => line.contains(words))
  }
}

test "a question mark, a blank line, a steer that's too far and Q all take no time" {
  var game = Game(12)
  expect answer(edit game, "?") == answer(edit game, "help")
  expect answer(edit game, "") == answer(edit game, "report")
  expect answer(edit game, "steer west 101 north") == Reply {
    lines: [`Steer as in "steer west 2.5 north", by up to 100 m, or "steer west plan".`],
  }

  expect answer(edit game, "Q")
    == Reply { lines: ["You leave the mountain to someone else."], is_last: true }
  expect game.weeks_worked == 0
}
