// Lists the pasted lines that couldn't be read.
import ../rules/pasted { Problem }

const most_shown = 4

pub view Problems(problems: [Problem]) {
  if problems.is_empty() { return }
  <div class="alert warning problems">
    <div>
      <b>"{problems.size.with_noun("line", "lines")} will be left out"</b>
      for problem in problems[..min(problems.size, most_shown)] {
        <p>"Line {problem.line}, “{problem.text.first_bytes(40)}”, {problem.reason}."</p>
      }
    </div>
  </div>
}
