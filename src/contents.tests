fn total_of(cents: [Int]) -> Int? {
  payments = cents.map(n => Payment { payee: "Acme", account: "GB1", amount: Money.units(n) })
  Contents.of("March", payments)?.total.units
}

expect total_of([10, 20, 1]) == 31
expect total_of([Int.max_value() - 1, 1]) == Int.max_value()
expect total_of([Int.max_value(), 1]) is none

// In 64 bits, this would wrap all the way round to 1.
expect total_of([Int.max_value(), Int.max_value(), 3]) is none
