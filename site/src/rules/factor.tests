test read_factor {
  "0.5"      => 5000
  ".5"       => 5000
  " 1.05 "   => 1_0500
  "1.2345"   => 1_2345
  "2."       => 2_0000
  "100.0000" => 100_0000
  ""         => none
  " "        => none
}

fn refusal(text: Str) -> Text {
  _ = read_factor(text) catch problem { return problem.reason }
  "accepted"
}

test "anything else is refused, with the reason" {
  for text in ["0", "0.49", "0.4999", "100.0001", "101", "-2", "99999999999999999999"] {
    expect refusal(text) == "It has to be from 0.5 to 100."
  }

  for text in ["1.23456", "1.50000"] { expect refusal(text) == "It can have up to four decimals." }
  for text in ["5%", "1,05", "1e1", ".", "-", "+2", "1.2.3", "1 0", "1_0", "NaN", "٢"] {
    expect refusal(text).starts_with("Use only digits and a point")
  }
}

test plain_factor {
  1_0000   => "1"
  1_0500   => "1.05"
  10_0000  => "10"
  100_0000 => "100"
  5001     => "0.5001"
}

test "what's written reads back" (factor: Factor) {
  expect read_factor(plain_factor(factor)) == factor
}
