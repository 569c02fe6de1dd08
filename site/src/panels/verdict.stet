// The answer in one line: how many callers can read the picture that they'd get.
import ../rules/answer { Answer }
import ../rules/ladder { Outcome }
import ../state/results
import ../state/workspace

pub view Verdict() {
  live total = results.speeds.size
  live counts: List<(Outcome, Int)> = [
    (:readable, results.tally.readable),
    (:unreadable, results.tally.unreadable),
    (:unserved, results.tally.unserved),
  ]

  <header class="verdict">
    <h2 aria-live="polite">
      if @total == 0 {
        "No callers yet"
      } else {
        <b>"{results.tally.readable.with_commas()} of {@total.with_noun("caller", "callers")}"</b>
        " would get readable signing"
      }
    </h2>
    <ul>
      for (outcome, count) in @counts key outcome {
        <li class={outcome.name}><b>{count.with_commas()}</b>" {outcome.name}"</li>
      }
    </ul>
    <div class="shares" aria-hidden="true">
      for (outcome, count) in @counts key outcome {
        if count > 0 {
          <span class={outcome.name} style.flex-grow={count}></span>
        }
      }
    </div>
    if results.has_reserve { <ReserveCost/> }
  </header>
  if not results.reading.problems.is_empty() {
    <p class="alert warning uncounted">
      "This leaves out {results.reading.problems.size.with_noun("pasted line", "pasted lines")} that couldn't be read. Open “Paste callers” to see why."
    </p>
  }
}

// What headroom and sound cost, against a ladder that's planned afresh without them.
view ReserveCost() {
  live unreserved = workspace.project.without_reserve()
  live free = Answer.of(@unreserved, results.connections)
  live more = @free.tally.readable - results.tally.readable

  <p class="reserve-cost">
    {if @more == 0 { "No more callers" } else { @more.with_noun("more caller", "more callers") }}
    " would be readable with nothing set aside for headroom or sound."
  </p>
}
