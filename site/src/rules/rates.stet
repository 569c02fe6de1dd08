// The rates that a step can be put at, and where one that's being moved comes to rest.
import ./units { Rate }

// Steps go at rates that someone would type into an encoder, which have two significant digits.
pub fn is_round(rate: Rate) -> Bool {
  rate < 100 or (rate < 1000 and rate % 10 == 0) or rate % 100 == 0
}

// The round rate that's this many to the right, or to the left if `count` is negative.
pub fn next_rate(from: Rate, count: Int) -> Rate {
  var rate: Int = from, left = count.abs()
  while left > 0 {
    next = Rate.of(rate + count.clamp(-1, 1)) else break
    rate = next
    if is_round(next) { left -= 1 }
  }

  rate
}

// Where a step that's moved toward `wanted` stops. It goes on past any rate that's pinned, and
// stays where it was if there's no room there.
pub fn landing_rate(from: Rate, wanted: Rate, lowest: Rate, pins: [Rate]) -> Rate {
  claim result == from or not pins.has(result)

  // A pin with no step may already be below `lowest`, and a move to the left mustn't take it right.
  if wanted <= from < lowest { return from }
  var rate = max(wanted, lowest)
  while rate != from and pins.has(rate) {
    next = next_rate(rate, if rate < from { -1 } else { 1 })
    if next == rate or next < lowest { return from }
    rate = next
  }

  rate
}

expect landing_rate(500, 400, 100, [390, 400, 500]) == 380 and landing_rate(500, 30, 100, []) == 100
expect landing_rate(500, 30, 100, [100]) == 500 and landing_rate(500, 8000, 100, [8000]) == 500
expect next_rate(99, 2) == 110 and next_rate(1000, -1) == 990 and next_rate(437, 1) == 440
expect next_rate(26, -5) == 25 and next_rate(8000, 1) == 8000
