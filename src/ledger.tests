// A slow model of the hires and the purse, which goes only by what's typed and printed.
import random
import ./game { Game }
import ./haphazard { haphazard_orders }
import ./session
import ./transcript { conditions_below }

const sides: List<Text> = ["West", "East"]
const names: List<Text> = ["drills", "engine", "pumps"]

table rent_of(name: Str) -> Int {
  "drills" => 120
  "engine" => 20
  else     => 40
}

data Hire { side: Text, name: Text }

type Ledger { purse: Int = 2000, hired: List<Hire> = [], delivered: List<Hire> = [] }

fn Ledger.rent(self) -> Int { @hired.sum(hire => rent_of(hire.name)) }

fn Ledger.hire(edit self, hire: Hire) -> Text {
  if @hired.has(hire) { return "Already hired." }
  if @rent() + rent_of(hire.name) > @purse { return "The purse can't pay for that." }
  @hired.push(hire)
  "Hired the {hire.name}."
}

fn Ledger.send_back(edit self, hire: Hire, is_blocked: Bool) -> Text {
  if not @hired.has(hire) { return "Not hired." }
  if is_blocked and @delivered.has(hire) { return "The rails are blocked." }
  @hired.retain(other => other != hire)
  @delivered.retain(other => other != hire)
  "Returned the {hire.name}."
}

// Enters a week after which the game goes on, and returns its news of the machines.
fn Ledger.week(edit self, report: [Text]) -> List<Text> {
  @purse -= @rent()
  var news = List<Text>()
  for side in sides.filter(side => not is_blocked(report, side)) {
    due = names
      .map(name => Hire { side, name })
      .filter(hire => @hired.has(hire) and not @delivered.has(hire))
    if due.is_empty() { continue }
    news.push("{side}: Delivered: {due.map(hire => hire.name).join(", ")}.")
    @delivered.append(due)
  }

  if @purse < @rent() {
    self = Ledger { purse: @purse }
    news.push("The purse can't pay the rent. Every hire has ended.")
  }

  news
}

fn Ledger.expect_report(self, report: [Text]) {
  expect report.has("Purse: £{@purse.with_commas()}. Rent: £{@rent()} a week.")
  for side in sides {
    hired = names.map(name => Hire { side, name }).filter(hire => @hired.has(hire))
    listed = hired.map(hire => hire.name + if @delivered.has(hire) { "" } else { " (on the way)" })
    expected: List<Text> = if hired.is_empty() { [] } else { ["Machines: {listed.join(", ")}."] }

    expect conditions_below(report, side).filter(line => line.contains("Machines")) == expected
  }
}

fn is_blocked(report: [Text], side: Str) -> Bool {
  conditions_below(report, side).any(line => line.contains("BLOCKED") or line.contains("FLOODED"))
}

test "under any hires and returns, all that's printed of them agrees with the ledger" (seed: u32) {
  var game = Game(seed), ledger = Ledger {}, rng = random.new(seed)
  loop {
    report = session.answer(edit game, "report").lines
    ledger.expect_report(report)

    hire = Hire { side: sides[rng.below(2)], name: names[rng.below(3)] }
    match rng.below(5) {
      0 => expect session.answer(edit game, "hire {hire.side} {hire.name}").lines
        == ["{hire.side}: {ledger.hire(hire)}"]
      1 | 2 => {
        expected = ledger.send_back(hire, is_blocked(report, hire.side))
        expect session.answer(edit game, "return {hire.side} {hire.name}").lines
          == ["{hire.side}: {expected}"]
      }
      // One face is always dry, so this is refused, and costs nothing.
      3 => expect session.answer(edit game, "pump").lines.has("Give both orders again.")
      else => {
        orders = haphazard_orders(game, edit rng)
        reply = session.answer(edit game, "{orders.west.name} {orders.east.name}")
        if reply.is_last { break }
        told = reply.lines.filter(line => line.contains("Delivered") or line.contains("hire"))
        expect told == ledger.week(reply.lines)
      }
    }
  }

  expect game.purse == ledger.purse - ledger.rent() and game.purse >= 0
}
