test "a carrier is read exactly, with or without a name" {
  expect Carrier.read("32.768") == Carrier { name: none, frequency: 32_768 }
  expect Carrier.read("LO_2=2400000") == Carrier { name: "LO_2", frequency: 2_400_000_000 }
  expect Carrier.read("0.001") == Carrier { name: none, frequency: 1 }
}

test "a carrier reads back from its text" (frequency: PositiveHertz) {
  for carrier in [Carrier { name: none, frequency }, Carrier { name: "x_9", frequency }] {
    expect Carrier.read(carrier.text()) == carrier
  }
}

test "the highest carrier is 10^15 kHz" {
  expect Carrier.read("1000000000000000")?.frequency == 1_000_000_000_000_000_000
}

test "a bad frequency or name is refused" {
  frequencies = ["", "0", "-5", "1.0005", "10MHz", "1000000000000000.001", "99999999999999999999"]
  for text in frequencies {
    expect Carrier.read(text) is none and Carrier.read("LO={text}") is none
  }

  for name in ["", "2LO", "a+b", "a b", "a=b", "_a", "a*", "é"] {
    expect Carrier.read("{name}=5") is none
  }
}

test "carriers are named by their places, and no two alike" {
  unnamed = Carrier { name: none, frequency: 5 }
  expect names_of([unnamed, Carrier { name: "LO", frequency: 5 }, unnamed]) == ["f1", "LO", "f3"]
  expect names_of([Carrier { name: "f2", frequency: 7 }, unnamed]) fails RepeatedName { name: "f2" }
}

test "only the report's own words are reserved" {
  for name in ["DC", "unexplained"] {
    expect names_of([Carrier { name, frequency: 5 }]) fails ReservedName { .. }
  }

  for name in ["dc", "DCDC", "Unexplained"] {
    expect names_of([Carrier { name, frequency: 5 }]) == [name]
  }
}
