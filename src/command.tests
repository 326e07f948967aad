test "orders come west first, and may be shortened" {
  expect parse(each("dig survey", "d s", "  DIG \t Sur "))
    == :work(Orders { west: :dig, east: :survey }, 1)
}

test "a single order is for both crews" {
  order = each(Order.all)
  expect parse(order.name) == :work(Orders { west: order, east: order }, 1)
}

test "anything else is a mistake" {
  expect parse(each("blast", "dig blast", "digs", "dig dig dig", "é")) fails :unknown
  expect parse("d p") fails :ambiguous
}

test parse {
  "steer west 2.5 north" => :steer(:west, 2_500_000)
  "steer e 100 s"        => :steer(:east, -100_000_000)
  "steer east plan"      => :steer(:east, none)
}

test "a steer needs a side, a distance in range and a bearing" {
  amount = each("-1", "100.1", "1e300", "nan", "inf", "two")
  expect parse("steer west {amount} north") fails :bad_steer
  expect parse(each("steer", "steer west", "steer up plan", "steer west 2 east")) fails :bad_steer
}

test "a hire or a return names a side and a machine, which may be shortened" {
  expect parse(each("hire west drills", "hire w d", " HIRE  We\tDrill")) == :hire(:west, :drills)
  expect parse("hire e e") == :hire(:east, :engine)
  expect parse(each("return east pumps", "return e p")) == :send_back(:east, :pumps)
}

test "any other line that begins with hire or return is shown the right form" {
  rest = each("", "west", "dig", "west horses", "up drills", "drills west", "west drills pumps")
  expect parse("{each("hire", "return")} {rest}") fails :bad_hire
}

test "hire and return can't be shortened, so r is still a rest" {
  expect parse(each("h w d", "r w d", "ret w d", "hired w d")) fails :unknown
  expect parse("re r") == :work(Orders { west: :rest, east: :rest }, 1)
}

test "a count may follow one order or two" {
  count = each(1..=99)
  expect parse("d {count}") == :work(Orders { west: :dig, east: :dig }, count)
  expect parse(" Dig survey\t{count.zero_pad(30)} ")
    == :work(Orders { west: :dig, east: :survey }, count)
}

test "a count has to be from 1 to 99" {
  count = each("0", "00", "100", "18446744073709551619", "99999999999999999999")
  expect parse("{each("d", "pump", "d s")} {count}") fails :bad_count
}

test "a mistake in the orders comes before one in the count" {
  count = each("0", "3", "100")
  expect parse("{each("p", "p d", "d p", "p blast")} {count}") fails :ambiguous
  expect parse("{each("blast", "d blast", "blast p", "d d d")} {count}") fails :unknown
}

test "only a last word of digits alone is a count, and only after orders" {
  expect parse(
    each("d -1", "d +3", "d 3.0", "d 3x", "d ٣", "3", "3 3", "3 d", "d 3 d", "d 3 3", "p d x")
  ) fails :unknown
  expect parse("{each("help", "report", "quit")} 3") fails :unknown
  expect parse(each("hire 3", "hire w d 3")) fails :bad_hire
  expect parse("steer west 3") fails :bad_steer
}
