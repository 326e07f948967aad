test "orders come west first, and may be shortened" {
  expect parse(each("dig survey", "d s", "  DIG \t Sur "))
    == :work(Orders { west: :dig, east: :survey })
}

test "a single order is for both crews" {
  order = each(Order.all)
  expect parse(order.name) == :work(Orders { west: order, east: order })
}

test "anything else is a mistake" {
  expect parse(each("blast", "dig blast", "digs", "dig dig dig", "é")) fails :unknown
  expect parse("d p") fails :ambiguous
}
