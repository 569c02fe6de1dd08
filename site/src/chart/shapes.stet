// The chart's SVG paths, in a box that's 100 units each way.
import ../rules/curve { Curve, Point, heights_per_score }
import ../rules/edge { Step, Takeover }
import ../rules/setting { Setting }
import ../rules/units { Rate, max_rate }
import ./scale { rate_at, x_of, y_of }

// About every half percent of the axis, which looks smooth at any size.
const sample_rates: List<Rate> = List.filled_by(201, at => rate_at(F64(at) / 2.0))

const pile_count = 80

fn pair(x: F64, y: F64) -> Text { "{x.to_fixed(2)} {y.to_fixed(2)}" }

// The points along a curve between two rates, which take in any handle on the way.
fn points_along(curve: Curve, from: Rate, to: Rate) -> List<Text> {
  between = (sample_rates + curve.handles.map(it => it.rate)).filter(rate => from < rate < to)
  ([from] + between.sorted() + [to]).filter_map(rate => {
    height = try curve.height_at(rate)
    pair(x_of(rate), y_of(height / heights_per_score))
  })
}

pub fn curve_path(curve: Curve) -> Text {
  "M{points_along(curve, curve.start(), max_rate).join("L")}"
}

// Follows each leader's curve for as long as it leads.
pub fn edge_path(settings: [Setting], takeovers: [Takeover]) -> Text {
  var points = List<Text>()
  for at, takeover in takeovers {
    leader = settings.first_where(it => it.id == takeover.step.setting) else continue
    end = takeovers.get(at + 1)?.step.rate else max_rate
    points.append(points_along(leader.curve, takeover.step.rate, end))
  }

  if points.is_empty() { "" } else { "M{points.join("L")}" }
}

// A line of no length with a round cap is a dot, and stays round however the box is stretched.
fn dot(x: F64, y: F64) -> Text { "M{pair(x, y)}h0" }

pub fn ratings_path(ratings: [Point]) -> Text {
  ratings.map(rating => dot(x_of(rating.rate), y_of(rating.score))).join("")
}

// What a caller gets at each speed: level from one step's rate to the next, and then up.
pub fn staircase_path(steps: [Step]) -> Text {
  first = steps.first() else return ""
  climb = steps.map(step => "H{x_of(step.rate).to_fixed(2)}V{y_of(step.score).to_fixed(2)}")
  "M{pair(x_of(first.rate), 100.0)}{climb.join("")}H100"
}

// A dot for each caller, exactly at their speed. Those who'd overlap are piled up, and the piles
// are squeezed if the tallest wouldn't fit.
pub fn caller_dots(speeds: [Int]) -> List<Text> {
  var piles = List.filled(pile_count, 0), floors = List<Int>()
  for speed in speeds {
    pile = (x_of(speed) / 100.0 * F64(pile_count)).to_int_clamped(0, pile_count - 1)
    piles[pile] += 1
    floors.push(piles[pile])
  }

  spacing = min(12.0, 94.0 / F64(piles.max() else 1))
  List.filled_by(speeds.size, at => dot(x_of(speeds[at]), 100.0 - spacing * F64(floors[at])))
}
