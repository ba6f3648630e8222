fn line(id: Int, part: Str) -> Line { Line { id, part, quantity: 1, unit_price: 1 } }

fn refusal(lines: List<Line>) -> Text? {
  Offer { lines }.validate() catch e { return e.message }
  none
}

test "a quote has 1 to 200 parts, each of them once" {
  expect refusal(List.filled_by(each(1, 200), i => line(i, "P-{i}"))) is none
  expect refusal([]) == "A quote needs at least one part."
  expect refusal(List.filled_by(201, i => line(i, "P-{i}"))) == "A quote can have up to 200 parts."
  expect refusal([line(1, "FD-150"), line(2, "fd-150 ")]) == "That part is already on this quote."
  expect refusal([line(1, "FD-150"), line(1, "LV-400")]) == "Two of those lines have the same id."
}

test "the largest lines are refused, and don't overflow" {
  lines = List.filled_by(200, i => Line {
    id: i,
    part: "P-{i}",
    quantity: 1_000_000,
    unit_price: 10_000_000,
  })

  expect refusal(lines) is some(message) and message.contains("over a billion dollars")
}
