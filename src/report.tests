import ./engineer { Engineer }

test "no fault bursts and no roof falls without a warning in that week's report" {
  player = Engineer { probes: false, lines: false, hires: each(false, true) }
  var game = Game(u32(each(0..10)))
  while game.outcome() is none {
    told =
      Side.all.map(side => conditions(game.heading(side), game.mountain, game.known()).join("\n"))
    news = game.play_week(player.orders(game))
    for (warnings, events) in [(told[0], news.west), (told[1], news.east)] {
      if events.has(:burst) { expect warnings.contains("suspects a fault") }
      if events.has(:roof_fell) { expect warnings.contains("MAY FALL") }
    }
  }
}

test water_outlook {
  99  => "Slows at 100."
  100 => "Floods at 250."
  249 => "Floods at 250."
  250 => "FLOODED."
}
