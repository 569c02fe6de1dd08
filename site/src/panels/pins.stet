// Says what the team's pins cost, against the ladder that the page would choose by itself.
import icons { Icon }
import ../rules/answer { Answer }
import ../rules/units { score_text }
import ../state/results
import ../state/workspace

pub view PinNotice() {
  live unpinned = workspace.project.without_pins()
  live free = Answer.of(@unpinned, results.connections)

  <div class="alert pins">
    <Icon name={icons.pin}/>
    <p role="status">
      {cost_against(@free)}
      if not results.unkept_pins.is_empty() {
        " No step fits at {results.unkept_pins.map(pin => results.video_text(pin)).join(" or ")}."
      }
    </p>
    <button class="small" on.click={workspace.change(@unpinned)}>"Unpin all"</button>
  </div>
}

fn cost_against(free: Answer) -> Text {
  match results.answer.cost_against(free, results.speeds) {
    :nothing => "Your pins cost nothing."
    :readable(callers) =>
      "Your pins cost {callers.with_noun("caller", "callers")} a readable picture."
    :score => "Your pins keep the same callers readable, and lower the average {fall_from(free)}."
  }
}

fn fall_from(free: Answer) -> Text {
  best = free.ladder.average_score(results.speeds)
  pinned = results.ladder.average_score(results.speeds)
  if pinned == best { return "by less than 0.1" }
  "from {score_text(best)} to {score_text(pinned)}"
}
