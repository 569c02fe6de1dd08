// The ladder and the callers as CSV files, for a spreadsheet.
import csv
import ./ladder { Ladder, Tally }
import ./reserve { Reserve }
import ./roster { Entry }
import ./units { score_text }

// Excel needs this mark to read a file as UTF-8.
const byte_order_mark = "\u{feff}"

pub fn ladder_sheet(ladder: Ladder, tally: Tally, reserve: Reserve) -> Text {
  var sheet = csv.Writer.for_people(',')
  sheet.write_row([
    "Step", "Data rate (kbps)", "Height", "Frame rate", "Readability", "Callers", "Needs (kbps)",
  ])
  for at, step in ladder.steps {
    sheet.write_row([
      "{at + 1}",
      "{step.rate}",
      "{step.format.size}",
      "{step.format.fps}",
      score_text(step.score),
      "{tally.on_step[at]}",
      "{reserve.needs(step.rate)}",
    ])
  }

  sheet.write_row(["Unserved", "", "", "", "", "{tally.unserved}", ""])
  "{byte_order_mark}{sheet.take_text()}"
}

pub fn callers_sheet(entries: [Entry]) -> Text {
  var sheet = csv.Writer.for_people(',', [:words])
  sheet.write_row([
    "Caller", "Connection (kbps)", "Picture", "Step", "Readability", "For video (kbps)",
  ])
  for entry in entries {
    step = entry.step.map(number => "{number}") else ""
    score = entry.score.map(tenths => score_text(tenths)) else ""
    sheet.write_row([
      entry.name,
      "{entry.connection}",
      entry.outcome.label,
      step,
      score,
      "{entry.for_video}",
    ])
  }

  "{byte_order_mark}{sheet.take_text()}"
}
