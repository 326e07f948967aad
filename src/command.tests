test "orders come west first, and may be shortened" {
  expect parse(each("dig survey", "d s", "  DIG \t Sur "))
    == :work(Orders { west: :dig, east: :survey })
}

test "a single order is for both crews" {
  order = each(Order.all)
  expect parse(order.name) == :work(Orders { west: order, east: order })
}

test "anything else is a mistake" {
  expect parse(each("blast", "dig blast", "digs", "dig dig dig", "é")) fails :unknown
  expect parse("d p") fails :ambiguous
}

test parse {
  "steer west 2.5 north" => :steer(:west, 2_500_000)
  "steer e 100 s"        => :steer(:east, -100_000_000)
  "steer east plan"      => :steer(:east, none)
}

test "a steer needs a side, a distance in range and a bearing" {
  amount = each("-1", "100.1", "1e300", "nan", "inf", "two")
  expect parse("steer west {amount} north") fails :bad_steer
  expect parse(each("steer", "steer west", "steer up plan", "steer west 2 east")) fails :bad_steer
}

test "a hire or a return names a side and a machine, which may be shortened" {
  expect parse(each("hire west drills", "hire w d", " HIRE  We\tDrill")) == :hire(:west, :drills)
  expect parse("hire e e") == :hire(:east, :engine)
  expect parse(each("return east pumps", "return e p")) == :send_back(:east, :pumps)
}

test "any other line that begins with hire or return is shown the right form" {
  rest = each("", "west", "dig", "west horses", "up drills", "drills west", "west drills pumps")
  expect parse("{each("hire", "return")} {rest}") fails :bad_hire
}

test "hire and return can't be shortened, so r is still a rest" {
  expect parse(each("h w d", "r w d", "ret w d", "hired w d")) fails :unknown
  expect parse("re r") == :work(Orders { west: :rest, east: :rest })
}
