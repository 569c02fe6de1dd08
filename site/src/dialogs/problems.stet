// Lists the pasted lines that couldn't be read.
import ../rules/paste/problem { Problem }

const most_explained = 4

// Counts the problems, and explains the first few. `rest` is given any others, to say more of them.
pub view Problems(problems: [Problem], rest: view([Problem]) = view(_) {}) {
  if problems.is_empty() { return }
  <div class="alert warning problems">
    <div>
      <b>"{problems.size.with_noun("line", "lines")} will be left out"</b>
      for problem in problems[..min(problems.size, most_explained)] {
        <p>"Line {problem.line}, “{problem.text.first_bytes(40)}”, {problem.reason}."</p>
      }
      if problems.size > most_explained { rest(problems[most_explained..]) }
    </div>
  </div>
}
