import ./samples { setting_of, three_settings }

fn leads(settings: [Setting], min_fps: FrameRate) -> List<(Int, Int)> {
  takeovers(settings, min_fps).map(it => (Int(it.step.rate), Int(it.step.format.size)))
}

test "the edge follows the highest curve whose frame rate is allowed" {
  settings = three_settings()
  expect step_at(settings, 15, 99) is none
  expect step_at(settings, 15, 400) is some(Step { score: 600, setting: 1, .. })
  expect step_at(settings, 15, 1600) is some(Step { score: 950, setting: 2, .. })
  expect step_at(settings, 10, 400) is some(Step { score: 700, setting: 0, .. })
  expect step_at(settings, 31, 400) is none
}

test "a curve takes over at the first rate where it's ahead" {
  expect leads(three_settings(), 15) == [(100, 240), (801, 480)]
  expect leads(three_settings(), 10) == [(50, 180), (801, 480)]
  expect leads(three_settings(), 16) == [(200, 480)]
  expect leads([], 15) == []
  expect takeovers(three_settings(), 15).map(it => it.overtaken?.size) == [none, some(240)]
}

test "a curve can take over by starting above the others, and can win the lead back" {
  settings = [setting_of(0, 240, 15, [(100, 0), (1600, 800)]), setting_of(1, 360, 15, [(200, 590)])]
  expect leads(settings, 15) == [(100, 240), (200, 360), (773, 240)]
}

test "curves that are nearly parallel cross just once" {
  settings = [
    setting_of(0, 240, 15, [(100, 401), (1600, 800)]),
    setting_of(1, 360, 15, [(100, 400), (1600, 801)]),
  ]
  expect leads(settings, 15).map(it => it.1) == [240, 360]
}

test "a curve never overtakes one of the same shape, though their handles differ" {
  settings = [
    setting_of(0, 240, 15, [(100, 100), (200, 300), (800, 700), (1600, 900)]),
    setting_of(1, 360, 15, [(100, 100), (1600, 900)]),
  ]
  expect leads(settings, 15) == [(100, 240)]
}

test "a picture that's exactly on the line is readable" {
  expect first_readable(three_settings(), 15, 600)?.rate == 400
  expect first_readable(three_settings(), 15, 951) is none
}

test "the first step that scores anything needn't be readable, or be where its curve starts" {
  settings = [setting_of(0, 240, 15, [(100, 0), (1600, 800)])]
  expect first_above_zero(settings, 15) is some(Step { rate: 101, score: 2, .. })
  expect first_above_zero(settings, 16) is none
}
