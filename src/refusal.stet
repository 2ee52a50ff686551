// Why the carriers, their bounds or their drifts are refused, in the words that the user reads.

// A `name` is the carrier's name as the report would give it, and `typed` is as the user typed it.
pub type Refusal =
  | wrong_name(typed: Text)
  | wrong_frequency(name: Text)
  | reserved_name(name: Text)
  | repeated_name(name: Text)
  | unknown_name(option: Text, typed: Text)
  | repeated_option(option: Text, name: Text)
  | wrong_bound(name: Text)
  | wrong_drift(name: Text)
  | drift_too_large(name: Text)
  | too_many_carriers
  | total_too_high(name: Text)

pub Refusal is Shown {
  fn text(self) -> Text {
    match self {
      :wrong_name(typed) =>
        "the name in --carrier {typed} must be a letter and then letters, digits or underscores"
      :wrong_frequency(name) =>
        "--carrier for {name} must be from 0.001 to 10^15 kHz, with at most 3 decimals"
      :reserved_name(name) => "a carrier can't be called {name}, since the report uses that word"
      :repeated_name(name) => "two carriers are called {name}"
      :unknown_name(option, "") => "{option} takes NAME=VALUE"
      :unknown_name(option, typed) => "{option} names {typed}, but no carrier is called that"
      :repeated_option(option, name) => "{option} is given twice for {name}"
      :wrong_bound(name) => "--bound for {name} must be an integer from 0 to 10^18"
      :wrong_drift(name) => "--drift for {name} must be like 43, 20ppm or 2%, "
        + "with at most 3 decimals, from 0 to less than its frequency"
      :drift_too_large(name) => "--drift for {name} must be less than its frequency"
      :too_many_carriers => "there are more than 1,000 carriers"
      :total_too_high(name) => "the total of bound * (frequency + drift) over the carriers "
        + "is above 10^15 kHz, and {name} adds the most"
    }
  }
}
