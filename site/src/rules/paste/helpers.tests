// What the tests of both readers share. A paste's result is given as text that's easy to compare.
import ../callers { CallerList, ChosenUnit }
import ../ratings { read_ratings }
import ../units { score_text }

// Each caller, as in "Ana=450".
pub fn read(text: Str, unit: ChosenUnit = :kbps) -> List<Text> {
  CallerList { text, unit }.read().callers.map(caller => "{caller.name}={caller.speed}")
}

// Each row of callers that's reported, as in "3 is above the heading".
pub fn problems(text: Str) -> List<Text> {
  CallerList { text }.read().problems.map(problem => "{problem.line} {problem.reason}")
}

pub fn reported_lines(text: Str) -> List<Int> {
  CallerList { text }.read().problems.map(problem => problem.line)
}

// Each rating, as in "360p 25 400 78.0".
pub fn ratings_in(text: Str) -> List<Text> {
  var ratings = List<Text>()
  for format, points in read_ratings(text).by_format {
    for it in points {
      ratings.push("{format.size}p {format.fps} {it.rate} {score_text(it.score)}")
    }
  }

  ratings
}

pub fn reported_ratings(text: Str) -> List<Int> { read_ratings(text).problems.map(it => it.line) }

// Each of these also expects that no row is reported but those on the lines given.
pub fn expect_callers(text: Str, callers: List<Text>, reported: List<Int> = []) {
  expect read(text) == callers and reported_lines(text) == reported
}

pub fn expect_ratings(text: Str, ratings: List<Text>, reported: List<Int> = []) {
  expect ratings_in(text) == ratings and reported_ratings(text) == reported
}

// What generated pastes are built from.

pub table Divider | mark: Str {
  tab             | "\t"
  semicolon       | ";"
  comma           | ","
  comma_space     | ", "
}

pub type Kbps = Int where 0 <= it <= 50_000

pub table Column | title: Str {
  name           | "Name"
  id             | "ID"
  speed          | "Speed"
}

pub const column_orders: List<List<Column>> = [
  [:speed, :id], [:speed, :name], [:id, :speed], [:speed, :name, :id], [:speed, :id, :name],
  [:name, :speed, :id], [:id, :speed, :name], [:id, :name, :speed], [:name, :id, :speed],
]

pub table Cell | text: Str {
  blank        | ""
  word         | "Ana"
  whole        | "450"
  grouped      | "1,200"
  doubtful     | "1.200"
}

pub fn capitalized(word: Str, capitals: [Bool]) -> Text {
  List
    .filled_by(word.size, at => {
      letter = word[at..at + 1]
      if capitals[at] { letter.upper_ascii() } else { Text(letter) }
    })
    .join("")
}
