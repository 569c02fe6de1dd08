// Finds the best ladder of each size among some steps, by dynamic programming.
//
// What a step adds to a ladder depends only on the step just below it. So it's enough to remember,
// for each step, the best ladder that ends with it. Each round lets those ladders grow by one step.
import ./edge { Step }
import ./ladder { rises }
import ./merit { Candidate, Goal, Merit, adding_a_step, merit_of }
import ./units { ReadableLine }

// These steps make a ladder of at most `limit` of the options.
pub spec fn is_choice(steps: [Step], options: [Step], limit: Int) -> Bool {
  steps.size <= limit and rises(steps) and every step in steps { options.has(step) }
}

pub spec fn is_best_choice(steps: [Step], options: [Step], limit: Int, goal: Goal) -> Bool {
  is_choice(steps, options, limit) and every rival: List<Step> {
    if is_choice(rival, options, limit) { merit_of(rival, goal) <= merit_of(steps, goal) }
  }
}

// The best ladder of at most one step, then of at most two, and so on up to `most`. If the options
// are in order of rate, a step that nobody would be on is never chosen unless it's pinned.
pub fn best_ladders(options: [Step], goal: Goal, most: Size) -> List<List<Step>> {
  claim result.size == most
  claim every at, steps in result { is_best_choice(steps, options, at + 1, goal) }

  var search = Search(options, goal), ladders = List<List<Step>>()
  for limit in 0..most {
    invariant ladders.size == limit and search.limit == limit

    search.allow_another_step()
    ladders.push(search.best())
  }

  ladders
}

data Draft { steps: List<Step>, merit: Merit }

const empty_draft = Draft { steps: [], merit: (0, 0, 0) }

fn Draft.fits_under(self, step: Step) -> Bool {
  top = @steps.last() else return true
  top.rate < step.rate and top.score < step.score
}

fn Draft.merit_with(self, top: Candidate, line: ReadableLine) -> Merit {
  top.raise(@merit, @steps.last()?.score else 0, line)
}

type Search {
  options: List<Step>,
  goal: Goal,
  candidates: List<Candidate>,
  limit: Size,
  drafts: List<Draft>,
}
  claim @candidates.size == @options.size
  claim every at, candidate in @candidates {
    candidate.step == @options[at] and candidate.suits(@goal)
  }
  // The first draft is empty, and each is a real ladder with the right merit.
  claim @drafts.size > 0 and @drafts[0].steps.is_empty()
  claim every draft in @drafts { is_sound(draft, @options, @limit, @goal) }
  // Any ladder is matched by a draft that ends with the same step.
  claim every rival: List<Step> {
    if is_choice(rival, @options, @limit) { is_matched(rival, @drafts, @goal) }
  }

spec fn is_sound(draft: Draft, options: [Step], limit: Int, goal: Goal) -> Bool {
  is_choice(draft.steps, options, limit) and draft.merit == merit_of(draft.steps, goal)
}

spec fn is_matched(rival: [Step], drafts: [Draft], goal: Goal) -> Bool {
  any draft in drafts {
    draft.steps.last() == rival.last() and merit_of(rival, goal) <= draft.merit
  }
}

fn Search.new(options: [Step], goal: Goal) -> Search {
  claim result.options == options and result.goal == goal and result.limit == 0

  candidates = options.map(step => goal.weigh(step))
  Search { options, goal, candidates, limit: 0, drafts: [empty_draft] }
}

fn Search.allow_another_step(edit self) {
  claim @limit == old @limit + 1 and @options == old @options and @goal == old @goal

  var grown: List<Draft> = [empty_draft]
  for at, top in @candidates {
    invariant grown.size == at + 1 and grown[0] == empty_draft
    invariant every done in 0..at {
      is_best_ending(grown[done + 1], @options[done], @options, @limit + 1, @goal)
    }

    grown.push(@best_ending_with(top))
  }

  prove every rival: List<Step> {
    if is_choice(rival, @options, @limit + 1) { is_matched(rival, grown, @goal) }
  }

  @drafts = grown
  @limit += 1
}

spec fn is_best_ending(draft: Draft, top: Step, options: [Step], limit: Int, goal: Goal) -> Bool {
  draft.steps.last() == some(top) and every rival: List<Step> {
    if is_choice(rival, options, limit) and rival.last() == some(top) {
      merit_of(rival, goal) <= draft.merit
    }
  }
}

// Puts this step on top of the draft that makes the most of it.
fn Search.best_ending_with(self, top: Candidate) -> Draft {
  proved require @options.has(top.step) and top.suits(@goal)
  claim is_sound(result, @options, @limit + 1, @goal)
  claim is_best_ending(result, top.step, @options, @limit + 1, @goal)

  var base = 0, best = @drafts[0].merit_with(top, @goal.line)
  for at, draft in @drafts {
    invariant best == @drafts[base].merit_with(top, @goal.line)

    if not draft.fits_under(top.step) { continue }
    raised = draft.merit_with(top, @goal.line)
    if raised > best { (base, best) = (at, raised) }
  }

  proof adding_a_step(@drafts[base].steps, top.step, @goal.speeds, @goal.line)
  prove every rival: List<Step> {
    if is_choice(rival, @options, @limit + 1) and rival.last() == some(top.step) {
      merit_of(rival, @goal) <= best
    }
  } by {
    no_rival_does_better(self, top, best, rival)
  }

  Draft { steps: @drafts[base].steps + [top.step], merit: best }
}

// Without its top step, a rival is matched by some draft, and that step adds the same to both.
proof fn no_rival_does_better(search: Search, top: Candidate, best: Merit, rival: [Step]) {
  require top.suits(search.goal) and rival.last() == some(top.step)
  require is_choice(rival, search.options, search.limit + 1)
  require every draft in search.drafts {
    if draft.fits_under(top.step) { draft.merit_with(top, search.goal.line) <= best }
  }

  claim merit_of(rival, search.goal) <= best

  spec lower = rival[..rival.size - 1]

  // The search's own claim gives that draft, since `lower` is one step shorter.
  prove is_matched(lower, search.drafts, search.goal)
  adding_a_step(lower, top.step, search.goal.speeds, search.goal.line)
}

fn Search.best(self) -> List<Step> {
  claim is_best_choice(result, @options, @limit, @goal)

  var best = 0
  for at, draft in @drafts {
    invariant 0 <= best < @drafts.size
      and every tried in @drafts[..at] { tried.merit <= @drafts[best].merit }

    if draft.merit > @drafts[best].merit { best = at }
  }

  @drafts[best].steps
}
