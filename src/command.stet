// Reads a line that the player typed.
import ./game { Orders }
import ./heading { Order }
import ./machines { Machine }
import ./mountain { Side }
import ./runs { Count }
import ./units { Micrometres, metre }

const max_shift = 100 * metre  // As far as a passage could turn in the whole mountain.

pub type Command =
  | work(Orders, Count)
  | steer(Side, north: Micrometres?)
  | hire(Side, Machine)
  | send_back(Side, Machine)
  | report
  | help
  | quit

pub table Mistake | message: Str {
  unknown         | "Give an order for each crew, west first, as in \"dig survey\", or type help."
  ambiguous       | "Type pr to probe, or pu to pump."
  bad_count       | "Give a count of 1 to 99 weeks."
  bad_steer       | "Steer as in \"steer west 2.5 north\", by up to 100 m, or \"steer west plan\"."
  bad_hire        | "Name a side and drills, engine or pumps: \"hire west drills\" or \"return w d\"."
}

pub fn parse(line: Str) -> Command {
  lower = line.lower_ascii()
  match lower.words().list() {
    [] | ["report"] => :report
    ["help"] | ["?"] => :help
    ["quit"] | ["q"] => :quit
    ["steer", side, "plan"] => :steer(parse_side(side, :bad_steer), none)
    ["steer", side, amount, bearing] =>
      :steer(parse_side(side, :bad_steer), parse_shift(amount, bearing))
    ["steer", ..] => fail Mistake.bad_steer
    ["hire", side, machine] => :hire(parse_side(side, :bad_hire), parse_machine(machine))
    ["return", side, machine] => :send_back(parse_side(side, :bad_hire), parse_machine(machine))
    ["hire", ..] | ["return", ..] => fail Mistake.bad_hire
    [both] => parse_work(both, both)
    [both, count] if is_count(count) => parse_work(both, both, count)
    [west, east] => parse_work(west, east)
    [west, east, count] if is_count(count) => parse_work(west, east, count)
    else => fail Mistake.unknown
  }
}

fn is_count(word: Str) -> Bool { word.bytes.all(byte => byte.is_digit()) }

fn parse_work(west: Str, east: Str, count: Str = "1") -> Command {
  orders = Orders { west: parse_order(west), east: parse_order(east) }
  weeks = count.to_int() else fail Mistake.bad_count
  :work(orders, Count.of(weeks) else fail Mistake.bad_count)
}

fn parse_order(word: Str) -> Order {
  match Order.all.filter(order => order.name.starts_with(word)) {
    [order] => order
    [] => fail Mistake.unknown
    else => fail Mistake.ambiguous
  }
}

fn parse_side(word: Str, mistake: Mistake) -> Side {
  Side.all.first_where(side => side.name.starts_with(word)) else fail mistake
}

fn parse_machine(word: Str) -> Machine {
  Machine.all.first_where(machine => machine.name.starts_with(word)) else fail Mistake.bad_hire
}

fn parse_shift(amount: Str, bearing: Str) -> Micrometres {
  metres = amount.to_float() else fail Mistake.bad_steer
  shift = (metres * F64(metre)).round().to_int(0, max_shift) else fail Mistake.bad_steer
  if "north".starts_with(bearing) { return shift }
  if "south".starts_with(bearing) { return -shift }
  fail Mistake.bad_steer
}
