test change {
  0, 0           => "0%"
  200, 200       => "0%"
  200, 100       => "-50.0%"
  100, 200       => "+100.0%"
  3, 4           => "+33.3%"
  3, 1           => "-66.7%"
  10_000, 10_001 => "+0.0%"
}

test pattern_text {
  []              => "none"
  [-4]            => "-4"
  [640, -128, 64] => "+640 -128 +64"
}
