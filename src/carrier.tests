import ./hertz { to_kilohertz }

test "a carrier is read exactly, with or without a name" {
  expect read("32.768", 0) == Given { name: "f1", frequency: 32_768 }
  expect read("LO_2=2400000", 0) == Given { name: "LO_2", frequency: 2_400_000_000 }
  expect read("0.001", 0) == Given { name: "f1", frequency: 1 }
}

test "a frequency reads back as the report prints it" (frequency: PositiveHertz) {
  kilohertz = to_kilohertz(frequency)
  expect read("{kilohertz}", 0) == Given { name: "f1", frequency }
  expect read("x_9={kilohertz}", 0) == Given { name: "x_9", frequency }
}

test "the highest carrier is 10^15 kHz" {
  expect read("1000000000000000", 0).frequency == 1_000_000_000_000_000_000
}

test "a bad frequency or name is refused" {
  frequencies = ["", "0", "-5", "1.0005", "10MHz", "1000000000000000.001", "99999999999999999999"]
  for text in frequencies {
    expect read(text, 0) fails :wrong_frequency("f1")
    expect read("LO={text}", 0) fails :wrong_frequency("LO")
  }

  for name in ["", "2LO", "a+b", "a b", "_a", "a*", "é"] {
    expect read("{name}=5", 0) fails :wrong_name(_)
  }

  expect read("a=b=5", 0) fails :wrong_frequency("a")
}

fn names_of(typed: [Text]) -> List<Name> { read_all(typed).map(given => given.name) }

test "carriers are named by their places, and no two alike" {
  expect names_of(["5", "LO=5", "5"]) == ["f1", "LO", "f3"]
  expect check_unambiguous(["f1", "LO", "f3"]) succeeds
  expect check_unambiguous(names_of(["f2=7", "5"])) fails :repeated_name("f2")
}

test "only the report's own words are reserved" {
  for name in ["DC", "unexplained"] { expect check_unambiguous([name]) fails :reserved_name(_) }
  for name in ["dc", "DCDC", "Unexplained"] { expect check_unambiguous([name]) succeeds }
}
