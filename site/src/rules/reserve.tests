const usual = Reserve { headroom: 20, sound: 32 }
const most = Reserve { headroom: 50, sound: 256 }

test "the headroom comes off first, and is rounded down, and then the sound, stopping at 0" {
  expect [269, 268, 43, 30, 1000].map(it => usual.for_video(it)) == [183, 182, 2, 0, 768]
  expect [878, 877, 0, 10_000_000].map(it => most.for_video(it)) == [183, 182, 0, 4_999_744]
}

test "what a rate needs is rounded up" {
  rates: List<Rate> = [69, 130, 183, 450, 500, 900]
  expect rates.map(rate => usual.needs(rate)) == [127, 203, 269, 603, 665, 1165]
  expect most.needs(183) == 878 and Reserve {}.needs(183) == 183
}

test "a connection with what a rate needs carries it, and one with less doesn't" (
  reserve: Reserve,
  rate: Rate,
) {
  needed = reserve.needs(rate)
  expect reserve.for_video(needed) == rate and reserve.for_video(needed - 1) == rate - 1
}
