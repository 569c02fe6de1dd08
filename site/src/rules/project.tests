import ./samples { three_settings }

// The pin at 400 kbps has 480p, the one at 800 has 240p, and the one at 1,600 is on "Best".
fn pinned_project() -> Project {
  limits = Limits { steps: 3, min_fps: 15, line: 600, pins: [400, 800, 1600] }
  Project { settings: three_settings(), limits }.with_pin_setting(400, 2).with_pin_setting(800, 1)
}

// Each pin, with the height of its chosen setting, or 0 for "Best".
fn pins_of(project: Project) -> List<(Int, Int)> {
  project.limits.pins.map(pin => {
    size: Int = if project.limits.pin_settings.get(pin) is some(id) {
      (project.setting(id) else panic("a chosen setting is in the project")).format.size
    } else {
      0
    }

    (Int(pin), size)
  })
}

test "a choice is changed or cleared for one pin alone" {
  expect pins_of(pinned_project().with_pin_setting(800, 0)) == [(400, 480), (800, 180), (1600, 0)]
  expect pins_of(pinned_project().with_pin_setting(400, none)) == [(400, 0), (800, 240), (1600, 0)]
}

test "a choice goes with its pin, past another or nowhere, and leaves nothing behind" {
  moved = pinned_project().with_pin_moved(400, 900)
  expect pins_of(moved) == [(800, 240), (900, 480), (1600, 0)]
  expect pins_of(moved.with_pin_moved(1600, 400)) == [(400, 0), (800, 240), (900, 480)]
  expect pinned_project().with_pin_moved(400, 400) == pinned_project()
}

test "pinning a rate that's already pinned keeps its choice" {
  expect pinned_project().with_pin(400) == pinned_project()
}

test "unpinning forgets the choice" {
  again = pinned_project().without_pin(400).with_pin(400)
  expect pins_of(again) == [(400, 0), (800, 240), (1600, 0)]
  expect pins_of(pinned_project().without_pins().with_pin(800)) == [(800, 0)]
}

test "a removed setting's choice doesn't pass to the next setting with its id" {
  var project = pinned_project().without_setting(2)
  expect project.add_setting(Format { size: 480, fps: 30 }, []) == 2
  expect pins_of(project) == [(400, 0), (800, 240), (1600, 0)]
}

test "ratings that leave out a chosen setting put its pin back on Best, and no other" {
  points: List<Point> = [Point { rate: 100, score: 500 }]
  var project = pinned_project()
  project.settings[2].ratings = points
  ratings = Map.of([(240, 15), (720, 30)], ((size, fps)) => (Format { size, fps }, points))
  rerated = project.with_ratings(ratings, true)
  expect rerated.setting(2)?.format.size == 720
  expect pins_of(rerated) == [(400, 0), (800, 240), (1600, 0)]
}

test "a file keeps its choices, and is refused if one has no pin or no setting" {
  file = json.encode(pinned_project())
  expect json.try_decode<Project>(file) == pinned_project()
  for wrong in ["[500,2]", "[400,3]"] {
    expect json.try_decode<Project>(file.replace("[400,2]", wrong)) is none
  }
}
