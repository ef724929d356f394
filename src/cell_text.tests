expect without_leading_zeros("0A") == "0A" and without_leading_zeros("000") == "0"

test "a code keeps the zeros and dashes that its plain code drops" {
  expect to_code("ga\u{2013}1") == "GA\u{2013}1" and plain_code("GA\u{2013}1") == "GA-1"
  expect to_code("0100") == "0100" and plain_code("0100") == "100"
  expect plain_code("GA-0100") == "GA-0100"
}
