test "orders come west first, and may be shortened" {
  expect parse(each("dig survey", "d s", "  DIG \t Sur "))
    == :work(Orders { west: :dig, east: :survey })
}

test "a single order is for both crews" {
  order = each(Order.all)
  expect parse(order.name) == :work(Orders { west: order, east: order })
}

test "anything else is a mistake" {
  expect parse(each("blast", "dig blast", "digs", "dig dig dig", "é")) fails :unknown
  expect parse("d p") fails :ambiguous
}

test parse {
  "steer west 2.5 north" => :steer(:west, 2_500_000)
  "steer e 100 s"        => :steer(:east, -100_000_000)
  "steer east plan"      => :steer(:east, none)
}

test "a steer needs a side, a distance in range and a bearing" {
  amount = each("-1", "100.1", "1e300", "nan", "inf", "two")
  expect parse("steer west {amount} north") fails :bad_steer
  expect parse(each("steer", "steer west", "steer up plan", "steer west 2 east")) fails :bad_steer
}
