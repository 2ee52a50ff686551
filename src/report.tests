import ./rig { mixer_of }

fn level_shown(level: F32) -> Text {
  mixer = mixer_of([5], 0, 0)
  spur = Spur { frequency: 5, level, ripples: 0, combination: none }
  row_of(spur, mixer, ["f1"], [:level])[0]
}

// No claim says what these digits are, since the library's `to_fixed` has none.
test level_shown {
  -80.0625  => "-80.06"
  -80.125   => "-80.13"
  0.125     => "0.13"
  -0.000_98 => "-0.00"
  65_504.0  => "65504.00"
}
