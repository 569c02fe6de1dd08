// Lists the pasted lines that couldn't be read.
import ../rules/paste/problem { Problem }

const most_shown = 4

// The first few are explained. With `numbers_all`, the rest are given by their numbers.
pub view Problems(problems: [Problem], numbers_all: Bool = false) {
  if problems.is_empty() { return }
  <div class="alert warning problems">
    <div>
      <b>"{problems.size.with_noun("line", "lines")} will be left out"</b>
      for problem in problems[..min(problems.size, most_shown)] {
        <p>"Line {problem.line}, “{problem.text.first_bytes(40)}”, {problem.reason}."</p>
      }
      if numbers_all and problems.size > most_shown {
        numbers = problems[most_shown..].map(problem => "{problem.line}")
        <p class="others" tabindex="0">
          "Also {if numbers.size == 1 { "line" } else { "lines" }} {numbers.join(", ")}."
        </p>
      }
    </div>
  </div>
}
