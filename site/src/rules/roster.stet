// What each caller would get, by name.
import fields
import ./edge { Step }
import ./callers/headcount { Caller }
import ./ladder { Ladder, Outcome }
import ./reserve { Reserve }
import ./units { ReadableLine }

// `id` is the caller's place in the pasted list. Steps are numbered from 1, and `short_by` is how
// much faster the connection would have to be to reach a readable step.
pub data Entry {
  id: Int,
  name: Text,
  connection: Int,
  for_video: Int,
  outcome: Outcome,
  step: Int?,
  score: Int?,
  short_by: Int?,
}

pub Entry is fields.Fields

pub fn lowest_readable(ladder: Ladder, line: ReadableLine) -> Step? {
  ladder.steps.first_where(step => step.score >= line)
}

pub fn roster(
  ladder: Ladder,
  callers: [Caller],
  line: ReadableLine,
  reserve: Reserve,
) -> List<Entry> {
  // Every caller is listed once, with the outcome that the totals give them.
  claim result.size == callers.size
  claim every at, entry in result {
    entry.id == at
      and entry.name == callers[at].name
      and entry.connection == callers[at].speed
      and entry.for_video == reserve.for_video(entry.connection)
      and entry.outcome == ladder.outcome_for(entry.for_video, line)
  }

  // The step that's named is the one that the totals put them on, and the score is that step's.
  claim every entry in result {
    if ladder.position_for(entry.for_video) is some(at) {
      entry.step == some(at + 1) and entry.score == some(Int(ladder.steps[at].score))
    } else {
      entry.step is none and entry.score is none
    }
  }

  // A caller who's left out is told the least that would get them a readable step, if there is one.
  claim every entry in result {
    if entry.short_by is some(gap) {
      gap > 0
        and (every step in ladder.steps {
          step.score < line or not reserve.carries(entry.connection + gap - 1, step.rate)
        })
        and any step in ladder.steps {
          step.score >= line and reserve.carries(entry.connection + gap, step.rate)
        }
    } else {
      entry.outcome == :readable or every step in ladder.steps { step.score < line }
    }
  }

  target = lowest_readable(ladder, line).map(step => reserve.needs(step.rate))
  List.filled_by(callers.size, id => {
    (name, connection) = (callers[id].name, callers[id].speed)
    for_video = reserve.for_video(connection)
    Entry {
      id,
      name,
      connection,
      for_video,
      outcome: ladder.outcome_for(for_video, line),
      step: ladder.position_for(for_video).map(at => at + 1),
      score: ladder.step_for(for_video).map(step => Int(step.score)),
      short_by: if target is some(needed) and connection < needed {
        needed - connection
      } else {
        none
      },
    }
  })
}
