// The two axes of the chart. Both count in whole units, so that comparisons are exact.

pub const min_rate = 25
pub const max_rate = 8000
pub const max_score = 1000

// A data rate, in kilobits a second.
pub type Rate = Int where min_rate <= it <= max_rate

// How readable the hands are, in tenths of a point. People see 725 as "72.5" out of 100.
pub type Score = Int where 0 <= it <= max_score

// The least score that counts as readable.
pub type ReadableLine = Int where 1 <= it <= max_score

pub fn rate_text(kbps: Int) -> Text { "{kbps.with_commas()} kbps" }

pub fn score_text(tenths: Int) -> Text { "{tenths / 10}.{tenths % 10}" }

expect rate_text(1250) == "1,250 kbps"
expect score_text(705) == "70.5" and score_text(3) == "0.3"
