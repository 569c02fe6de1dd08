// Draws a first curve through a setting's ratings, and says how closely a curve follows them.
import ./curve { Curve, Point }
import ./units { Rate, max_score }

const most_handles = 5

// Starts level, and keeps nudging each handle up or down for as long as that fits better.
pub fn fit(ratings: [Point]) -> Curve? {
  if ratings.is_empty() { return none }
  var curve = Curve.through(handle_rates(ratings).map(rate => Point { rate, score: max_score / 2 }))
  for nudge in [128, 64, 32, 16, 8, 4, 2, 1] {
    while improve(edit curve, ratings, nudge) {}
  }

  curve
}

// Spreads the handles over the rates that were rated, from the lowest to the highest.
fn handle_rates(ratings: [Point]) -> List<Rate> {
  var rates = List<Rate>()
  for rating in ratings.sorted_by(rating => rating.rate) {
    if rates.last() != rating.rate { rates.push(rating.rate) }
  }

  if rates.size <= most_handles { return rates }
  List.filled_by(most_handles, at => rates[at * (rates.size - 1) / (most_handles - 1)])
}

// Tries each handle a little higher and a little lower. Returns whether any of that helped.
fn improve(edit curve: Curve, ratings: [Point], nudge: Int) -> Bool {
  start = squared_error(curve, ratings)
  var least = start
  for at in 0..curve.handles.size {
    for change in [nudge, -nudge] {
      handle = curve.handles[at]
      var trial = copy curve
      trial.move_handle(at, Point { ..handle, score: (handle.score + change).clamp(0, max_score) })
      error = squared_error(trial, ratings)
      if error < least { (curve, least) = (trial, error) }
    }
  }

  least < start
}

fn squared_error(curve: Curve, ratings: [Point]) -> Int {
  ratings.sum(rating => miss(curve, rating).pow(2))
}

// Before it starts, a curve promises no picture at all, so a rating there is missed in full.
fn miss(curve: Curve, rating: Point) -> Int {
  (rating.score - (curve.score_at(rating.rate) else 0)).abs()
}

// How far the curve is from a rating on average, in tenths of a point.
pub fn average_miss(curve: Curve, ratings: [Point]) -> Int? {
  if ratings.is_empty() { return none }
  (ratings.sum(rating => miss(curve, rating)) + ratings.size / 2) / ratings.size
}
