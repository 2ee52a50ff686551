test "a carrier is read exactly, with or without a name" {
  expect Given.read("32.768") == Given { name: none, frequency: 32_768 }
  expect Given.read("LO_2=2400000") == Given { name: "LO_2", frequency: 2_400_000_000 }
  expect Given.read("0.001") == Given { name: none, frequency: 1 }
}

test "a carrier reads back from its text" (frequency: PositiveHertz) {
  for carrier in [Given { name: none, frequency }, Given { name: "x_9", frequency }] {
    expect Given.read(carrier.text()) == carrier
  }
}

test "the highest carrier is 10^15 kHz" {
  expect Given.read("1000000000000000")?.frequency == 1_000_000_000_000_000_000
}

test "a bad frequency or name is refused" {
  frequencies = ["", "0", "-5", "1.0005", "10MHz", "1000000000000000.001", "99999999999999999999"]
  for text in frequencies {
    expect Given.read(text) is none and Given.read("LO={text}") is none
  }

  for name in ["", "2LO", "a+b", "a b", "a=b", "_a", "a*", "é"] {
    expect Given.read("{name}=5") is none
  }
}

test "carriers are named by their places, and no two alike" {
  unnamed = Given { name: none, frequency: 5 }
  expect names_of([unnamed, Given { name: "LO", frequency: 5 }, unnamed]) == ["f1", "LO", "f3"]
  expect names_of([Given { name: "f2", frequency: 7 }, unnamed]) fails :repeated_name("f2")
}

test "only the report's own words are reserved" {
  for name in ["DC", "unexplained"] {
    expect names_of([Given { name, frequency: 5 }]) fails :reserved_name(_)
  }

  for name in ["dc", "DCDC", "Unexplained"] {
    expect names_of([Given { name, frequency: 5 }]) == [name]
  }
}
