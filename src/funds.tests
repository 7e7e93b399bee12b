import ./fixtures { offer }

test "cash is paid, later is owed, and half's odd dollar is paid" {
  expect bill(offer(95)) == Bill { paid: 95, owed: 0 }
  expect bill(offer(95, [:later])) == Bill { paid: 0, owed: 95 }
  expect bill(offer(95, [:half])) == Bill { paid: 48, owed: 47 }
  expect bill(none) == Bill { paid: 0, owed: 0 }
}

test "either may be spent to the last dollar, and neither makes up for the other" {
  (purse, credit, most) = each(
    (250, 150, offer(250)),
    (250, 150, offer(150, [:later])),
    (250, 150, offer(301, [:half])),
    (28, 150, offer(56, [:half])),
    (99, 0, offer(1, [:half])),
    (0, 150, offer(0, [:half])),
  )
  expect most_payable(Funds { purse, credit }, most.terms) == most.price
  expect can_pay(Funds { purse, credit }, most)
  expect not can_pay(Funds { purse, credit }, Deal { ..most, price: most.price + 1 })
}
