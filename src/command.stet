// Reads a line that the player typed.
import ./game { Orders }
import ./heading { Order }

pub type Command = work(Orders) | report | help | quit

pub table Mistake | message: Str {
  unknown         | "Give an order for each crew, west first, as in \"dig survey\", or type help."
  ambiguous       | "Type pr to probe, or pu to pump."
}

pub fn parse(line: Str) -> Command {
  lower = line.lower_ascii()
  match lower.words().list() {
    [] | ["report"] => :report
    ["help"] | ["?"] => :help
    ["quit"] | ["q"] => :quit
    [both] => :work(Orders { west: parse_order(both), east: parse_order(both) })
    [west, east] => :work(Orders { west: parse_order(west), east: parse_order(east) })
    else => fail Mistake.unknown
  }
}

fn parse_order(word: Str) -> Order {
  match Order.all.filter(order => order.name.starts_with(word)) {
    [order] => order
    [] => fail Mistake.unknown
    else => fail Mistake.ambiguous
  }
}
