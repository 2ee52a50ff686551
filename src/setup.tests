fn with_carriers(count: Size) -> Choices {
  carriers = List<Text>.filled(count, "0.005")
  Choices { carriers, max_coefficient: 1, bounds: [], drifts: [], tolerance: 0, max_order: none }
}

test "there may be 1,000 carriers, and no more" {
  expect read(with_carriers(1000)).mixer.highest_order() == 1000
  expect read(with_carriers(1001)) fails :too_many_carriers
}
