import random
import ./game { Game }
import ./haphazard { haphazard_orders }
import ./samples { game_in }
import ./transcript { conditions_of, news_of, type_lines }

test offset {
  Estimate { value: 20_000, margin: 500_000 }     => "on the line (±0.6)"
  Estimate { value: 12_300_000 }                  => "12.3 m north of the line (±0.0)"
  Estimate { value: -400_000, margin: 1_000_000 } => "0.4 m south of the line (±1.0)"
}

test distance {
  Estimate { value: 47_960_000, margin: 384_000 } => "48.0 m (±0.5)"
  Estimate { value: -500_000, margin: 2_000_000 } => "-0.5 m (±2.0)"
}

test "one barrel running out of the portal is singular, and none at the face is plural" {
  var game = Game(155), first_week = Game(306)
  printed = type_lines(edit game, "d, d, d, d l, d, d, d, d pr, d, d, d")
  expect news_of(printed, :east) == [
    "Dug about 46 m.",
    "Struck granite.",
    "Digging stopped early. The wagons and the siding were full.",
  ]
  one_barrel = "Water: 1 barrel a week, all running out of the portal."
  expect conditions_of(printed, :west).has(one_barrel)
  expect conditions_of(printed, :east)
    .has("Water: 0 barrels at the face, 20 a week coming in. Slows at 100.")
  expect conditions_of(type_lines(edit first_week, "d"), :east).has(one_barrel)
}

test "one barrel at the face is singular" {
  var game = Game(552)
  expect conditions_of(type_lines(edit game, "d, d"), :east)
    .has("Water: 1 barrel at the face, 41 a week coming in. Slows at 100.")
  expect news_of(type_lines(edit game, "r pu"), :east) == ["All hands worked the pumps."]
}

test "a thousand barrels are written with no comma" {
  var game = game_in(:limestone)
  printed = type_lines(edit game, "d 5, r 5")
  expect conditions_of(printed, :east)
    .has("Water: 1031 barrels at the face, 174 a week coming in. FLOODED.")
}

// A noun is singular exactly when it follows the number 1.
fn expect_agreement(line: Str) {
  words = line.words().list()
  for at in 1..words.size {
    count = words[at - 1].to_int() else continue
    noun = words[at].trim_chars(ascii_set(".,"))
    if count == 1 { expect not noun.ends_with("s") }
    if noun is "barrel" | "load" | "week" { expect count == 1 }
  }
}

test "every count that's printed agrees with its noun" {
  seed = u32(each(0..200))
  var game = Game(seed), rng = random.new(seed)
  while game.outcome() is none {
    orders = haphazard_orders(game, edit rng)
    printed = type_lines(edit game, "{orders.west.name} {orders.east.name}")
    for line in printed { expect_agreement(line) }
  }
}
