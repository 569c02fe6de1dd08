// A pasted row that couldn't be read.

// `line` is the row's first, and lines are numbered from 1.
pub data Problem { key line: Int, text: Text, reason: Text }

pub const two_dividers_reason = "has two readings, as its semicolons could divide it too, "
  + "so divide it by commas, and quote any cell that has either"
