import ./units { max_rate, min_rate }

// The claims rely on `is_round`, so it's checked here against the digits themselves.
test "a rate is round if it has only zeros after its second digit" {
  for rate in min_rate..=max_rate {
    expect is_round(rate) == "{rate}".bytes[2..].all(digit => digit == '0')
  }
}
