// The ladder's steps, as numbered tags between the curves and the callers.
import ../state/results
import ./scale { x_of }

pub view Rail() {
  <div class="rail">
    for at, step in results.ladder.steps key at {
      <span class="tag tone-{step.setting}" style.left="{x_of(step.rate)}%">"{at + 1}"</span>
    }
  </div>
}
