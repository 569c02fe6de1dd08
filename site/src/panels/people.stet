// Who would still get an unreadable picture, or none at all.
import extra/data_table { Query, column }
import widgets/tabs
import ../rules/edge { first_readable }
import ../rules/roster { Entry, lowest_readable }
import ../rules/units { rate_text, score_text }
import ../state/results

type Group = left_out | everyone

pub view PeoplePanel() {
  var group = Group.left_out
  var query = Query { page_size: 10 }

  live left_out = results.entries.filter(entry => entry.outcome != :readable)
  live columns = [
    column("name", "Caller"),
    column("connection", "Connection", numeric: true, searchable: false),
    column("for_video", "For video", numeric: true, searchable: false),
    column("outcome", "Picture", searchable: false),
    column("step", "Step", searchable: false),
    column("score", "Readability", numeric: true, searchable: false),
    column("short_by", "Short of readable by", numeric: true, searchable: false),
  ].filter(it => it.field != "for_video" or results.has_reserve)
  live table = data_table.table(
    if @group == :left_out { @left_out } else { results.entries },
    entry => "{entry.id}",
    @columns,
    @query,
    default_sort: "connection",
    on.query: @query = value,
  )

  <section class="panel people" aria-label="Callers">
    <header>
      <hgroup>
        <h2>"Who is left out"</h2>
        <p class="why">{where_readable_starts()}</p>
      </hgroup>
      <data_table.Search table={@table} label="Find a caller"/>
    </header>
    <tabs.Tabs
      id="groups"
      aria-label="Callers to list"
      items={Group.all}
      selected={@group}
      on.select={(@group, @query.page) = (value, 1)}
    >
      view label(item) {
        match item {
          :left_out => "Left out ({@left_out.size.with_commas()})"
          :everyone => "Everyone ({results.entries.size.with_commas()})"
        }
      }
    </tabs.Tabs>
    <tabs.Panel id="groups" class="stack">
      <data_table.Table
        table={@table}
        label="Callers"
        cards={false}
        class="pin-first"
        empty={
          if results.entries.is_empty() {
            "No callers have been pasted."
          } else {
            "Nobody is left out."
          }
        }
      >
        view cell(entry, field) { <Cell entry={entry} field={field}/> }
      </data_table.Table>
      <data_table.Footer table={@table}/>
    </tabs.Panel>
  </section>
}

fn where_readable_starts() -> Text {
  cheapest = first_readable(results.settings, results.min_fps, results.line)
    else return "No allowed setting is readable at any data rate."
  limit = "No allowed setting is readable below {results.video_text(cheapest.rate)}"
  step = lowest_readable(results.ladder, results.line) else return "{limit}."
  first = "{limit}, and the first readable step is at {results.video_text(step.rate)}"
  if not results.has_reserve { return "{first}." }
  "{first}, which needs a connection of {rate_text(results.reserve.needs(step.rate))}."
}

view Cell(entry: Entry, field: Str) {
  if field == "outcome" {
    <span class="outcome {entry.outcome.name}">{entry.outcome.label}</span>
  } else {
    "{cell_text(entry, field) else "–"}"
  }
}

fn cell_text(entry: Entry, field: Str) -> Text? {
  match field {
    "name" => entry.name
    "connection" => rate_text(entry.connection)
    "for_video" => rate_text(entry.for_video)
    "step" => "{try entry.step}: {(try results.ladder.step_for(entry.for_video)).format.label()}"
    "score" => score_text(try entry.score)
    else => rate_text(try entry.short_by)
  }
}
