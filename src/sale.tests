import ./helpers/values { order_for, quote_for, sale_at }

test "a winner closes the rivals, and an order closes the winner" {
  var sale = sale_at(:bidding)
  expect sale.open_ids() == ["acme", "birch"]
  sale.name_winner("birch")
  expect sale.open_ids() == ["birch"]
  expect sale.name_winner("acme") fails e and e.message.contains("already been named")
  sale.record_order(order_for(100))
  expect sale.open_ids().is_empty()
  expect sale.record_order(order_for(50)) fails e and e.message.contains("already has its order")
}

test "only a contractor who is bidding can win, and only a winner can order" {
  var sale = sale_at(:bidding)
  expect sale.name_winner("crest") fails e and e.message.contains("withdrawn")
  expect sale.name_winner("stranger") fails e and e.message.contains("has no quote")
  expect sale.record_order(order_for(100)) fails e and e.message.contains("no winner yet")
}

test "a contractor gets one quote, and only while the project is out to bid" {
  var sale = sale_at(:bidding)
  expect sale.add_quote(each("acme", "crest"), quote_for(1)) fails e
    and e.message.contains("already has a quote")
  sale.name_winner("acme")
  expect sale.add_quote("delta", quote_for(1)) fails e and e.message.contains("already been named")
}

test "an order can't be written off, and nor can a loss contradict the winner" {
  var ordered = sale_at(:ordered("acme", order_for(200))), awarded = sale_at(:awarded("acme"))
  expect ordered.record_loss(:canceled) fails e and e.message.contains("already has its order")
  expect awarded.record_loss(:unquoted_winner) fails e and e.message.contains("already been named")
}

test "taking back a decision goes back one step" {
  start = each(Outcome.bidding, Outcome.awarded("acme"))
  var sale = sale_at(start)
  sale.record_loss(:canceled)
  expect sale.open_ids().is_empty()
  sale.take_back()
  expect sale == sale_at(start)

  if start is :bidding { sale.name_winner("birch") } else { sale.record_order(order_for(200)) }
  sale.take_back()
  expect sale == sale_at(start)
}
