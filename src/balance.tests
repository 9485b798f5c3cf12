test "no more is credited than is outstanding" {
  var balance = Balance.new(100)
  balance.settle(:waiver, 10)
  expect balance.deliver(60) == 60
  expect balance.deliver(60) == 30
  expect balance == Balance { promised: 100, delivered: 90, waived: 10, outstanding: 0 }
}

test "no more is on its way than is outstanding" {
  var balance = Balance.new(100)
  balance.anticipate(70)
  balance.anticipate(Int.max_value())
  expect balance.on_its_way == 100
  balance.settle(:refund, 25)
  expect balance.on_its_way == 75
}

test "refunds are rounded up, but never add up to more than the price" {
  var balance = Balance.new(3)
  balance.settle(:refund, 1)
  expect balance.refund_values(1.00) == RefundValues { made: 0.34, outstanding: 0.66 }
  _ = balance.deliver(1)
  expect balance.refund_values(1.00) == RefundValues { made: 0.34, outstanding: 0.33 }
}

test "the largest promise at the largest price doesn't overflow" {
  price = Money.units(Int.max_value())
  expect Balance.new(Int.max_value()).refund_values(price).outstanding == price
}
