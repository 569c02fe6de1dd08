// Settings whose answers can be worked out by hand. A curve with two handles is a straight line on
// the chart, which gains the same score each time that the rate doubles.
import ./curve { Curve, Point }
import ./edge { Step }
import ./setting { Format, FrameRate, PictureSize, Setting, SettingId }
import ./units { Rate, Score }

pub fn setting_of(
  id: SettingId,
  size: PictureSize,
  fps: FrameRate,
  points: [(Rate, Score)],
) -> Setting {
  curve = Curve.through(points.map(((rate, score)) => Point { rate, score }))
  Setting { id, format: Format { size, fps }, ratings: [], curve }
}

//         kbps   50  100  200  400  800  1600
// 180p, 10 fps   50   60   70   70   70    70
// 240p, 15 fps        40   50   60   70    80
// 480p, 30 fps             20   45   70    95
pub fn three_settings() -> List<Setting> {
  [
    setting_of(0, 180, 10, [(50, 500), (200, 700)]),
    setting_of(1, 240, 15, [(100, 400), (1600, 800)]),
    setting_of(2, 480, 30, [(200, 200), (1600, 950)]),
  ]
}

pub fn step_of(rate: Rate, score: Score) -> Step {
  Step { rate, score, setting: 0, format: Format { size: 360, fps: 25 } }
}
