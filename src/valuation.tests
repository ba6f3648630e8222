import ./helpers/values { order_for, sale_at }

test "a range leaves out withdrawn quotes, and narrows to the winner's" {
  expect range_of(sale_at(:bidding)) == Range { low: 100, high: 200 }
  expect range_of(sale_at(:awarded("acme"))) == Range { low: 200, high: 200 }
}

test "a project with no open quote adds nothing" {
  idle = each(Sale {}, sale_at(:ordered("acme", order_for(200))), sale_at(:lost(none, :canceled)))
  expect range_of(idle) is none
  expect combined([sale_at(:bidding), idle, sale_at(:awarded("birch"))].map(range_of))
    == Range { low: 200, high: 300 }
}
