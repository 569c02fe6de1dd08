// Takes the viewers' ratings of every setting, and shows what they'd change before they're used.
import widgets/dialog
import ../rules/example
import ../rules/project { loses_ratings }
import ../rules/ratings { Ratings, ratings_text, read_ratings }
import ../state/results
import ../state/workspace
import ./problems { Problems }

pub view RatingsDialog(on.close) {
  var text = if example.has_its_ratings(workspace.project) {
    ""
  } else {
    ratings_text(results.settings)
  }

  var refits = true
  var problem: Text? = none
  live ratings = read_ratings(@text)
  live count = @ratings.by_format.values().sum(points => points.size)

  fn use_ratings() {
    project = workspace.project.with_ratings(@ratings.by_format, @refits) catch refusal {
      @problem = refusal.reason()
      return
    }

    workspace.change(project)
    on.close()
  }

  <dialog.AlertDialog class="paste" aria-label="Paste ratings" on.close={on.close()}>
    <form on.submit={use_ratings()} on.input={@problem = none}>
      <h2>"Viewers' ratings"</h2>
      <label>
        "One rating to a line: picture size, frame rate, data rate in kbps, and a rating out of 100. "
        "A heading can give another order."
        <textarea
          aria-label="Ratings"
          autofocus
          spellcheck="false"
          placeholder="360p, 25, 200, 55\n360p, 25, 400, 78\n720p, 30, 1200, 90"
          value={edit @text}
        ></textarea>
      </label>
      <label>
        <input type="checkbox" checked={edit @refits}/>"Refit the curves whose ratings change"
      </label>
      if @count > 0 { <Summary ratings={@ratings}/> }
      if not @ratings.refusals.is_empty() {
        <div class="alert danger refusal" role="alert">
          <div>
            <b>"These can't be used with this heading"</b>
            for reason in @ratings.refusals { <p>{reason}</p> }
          </div>
        </div>
      }
      <Problems problems={@ratings.problems}/>
      if @problem is some(message) { <p class="alert danger" role="alert">{message}</p> }
      <footer>
        <button type="button" on.click={on.close()}>"Cancel"</button>
        <button class="primary" disabled={@count == 0}>
          "Use {@count.with_noun("rating", "ratings")}"
        </button>
      </footer>
    </form>
  </dialog.AlertDialog>
}

view Summary(ratings: Ratings) {
  <div class="row summary" style.gap="0.4rem">
    for format, points in ratings.by_format key format {
      <span class="badge success">
        "{format.label()}: {points.size.with_noun("rating", "ratings")}"
      </span>
    }
    for setting in results.settings {
      if loses_ratings(setting, ratings.by_format) {
        <span class="badge danger">"{setting.format.label()}: removed"</span>
      }
    }
  </div>
  if ratings.by_format.all((_, points) => points.all(point => point.score <= 100)) {
    <p class="alert warning">"No rating is above 10. Are they out of 100?"</p>
  }
}
