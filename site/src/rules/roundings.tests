fn written(rounding: Rounding, amount: Amount) -> Text {
  rounding.show_change(rounding.nearest(amount), 2)
}

test written {
  :exact, 1_299_510.3      => "+1,299,510.30"
  :exact, -0.0001          => "−0.0001"
  :exact, 0                => "0.00"
  :whole, 1_299_510.3      => "+1,299,510"
  :whole, 2.4999           => "+2"
  :whole, 2.5              => "+3"
  :whole, -2.5             => "−3"
  :whole, -2.4999          => "−2"
  :whole, 0.2              => "0"
  :whole, -0.2             => "0"
  :thousands, 1_299_510.3  => "+1,299.5k"
  :thousands, 49.9999      => "0.0k"
  :thousands, -49.9999     => "0.0k"
  :thousands, 50           => "+0.1k"
  :thousands, -50          => "−0.1k"
  :thousands, 999_950      => "+1,000.0k"
  :millions, 1_299_510.3   => "+1.3M"
  :millions, -49_999.9999  => "0.0M"
  :millions, -250_000      => "−0.3M"
  :millions, 1_234_550_000 => "+1,234.6M"
}

test "the largest amounts can be rounded up" {
  expect written(:whole, Amount.units(Int.max_value())) == "+922,337,203,685,478"
  expect written(:whole, Amount.units(Int.min_value())) == "−922,337,203,685,478"
  expect written(:exact, Amount.units(Int.min_value())) == "−922,337,203,685,477.5808"
}
