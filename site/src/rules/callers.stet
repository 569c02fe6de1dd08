// Reads the callers' connection speeds, as they're pasted from a spreadsheet, a log or a note.
import json { Json }
import unicode
import ./callers/both_ways
import ./callers/grid { Grid, body_of, heading_of }
import ./callers/headcount { Caller, Headcount, Mention, are_namesakes }
import ./callers/heading { Heading }
import ./callers/identity { is_rightly_named, label_at }
import ./callers/listing { Listing }
import ./callers/one_speed
import ./paste/dividing { Row }
import ./paste/numbers { Unit }
import ./paste/problem { Problem }

part proofs/repeats

// Only a heading can give bps.
pub type ChosenUnit = Unit where it != :bps

// The text is kept as it was pasted, so that it can be corrected later.
pub data CallerList is Json {
  text: Text = "",
  unit: ChosenUnit = :kbps,
  merges_repeats: Bool = true,
}

// `repeats` counts the rows that name someone who has already been named.
pub data Reading { heading: Heading?, callers: List<Caller>, problems: List<Problem>, repeats: Int }

pub fn CallerList.read(self) -> Reading {
  spec listed = @listing()
  claim never panics
  claim result.problems == listed.problems and result.heading?.raw == heading_of(@text)
  claim any count: Headcount {
    count.callers == result.callers and count.counts_each_once(listed.mentions, @merges_repeats)
  }

  // If none of the heading's columns says who a caller is, nobody is lost as a repeat.
  claim if listed.grid.heading is some(heading)
      and heading.has_several_titles()
      and not heading.titles.has(:label) {
    result.callers.size == listed.mentions.size
  }

  listing = @listing()
  proof only_labels_make_repeats(listing, @merges_repeats)
  Headcount { callers, repeats, .. } = take Headcount.of(listing.mentions, @merges_repeats)
  Reading { heading: listing.grid.heading, callers, problems: listing.problems, repeats }
}

// A Listing has the claims that hold for every paste. These tie it to the text, and add those of
// the two readers.
fn CallerList.listing(self) -> Listing {
  spec body = body_of(@text)
  spec unit = result.grid.heading?.stated_unit() else @unit
  claim never panics
  claim terminates
  claim identical(result.grid, Grid.of(@text)) and result.grid.heading?.raw == heading_of(@text)

  // The rows that it accounts for are all those of the text, apart from the heading.
  claim result.grid.rows.size == body.size
    and every at, row in result.grid.rows { row.raw == body[at] }

  // Only a row's names and ids say who its caller is, and a withheld one counts as blank.
  claim result.names_each_rightly()

  // With both directions, a row's connection is the slower, and only a clear row is counted.
  claim if result.grid.heading is some(heading) and heading.directions is not none {
    both_ways.takes_the_slower(result, heading, @unit)
      and both_ways.counts_just_the_clear(result, heading, @unit)
  }

  // With one speed, it's from the speed's column, and a row that can only mean one thing is
  // counted.
  claim if result.grid.one_way_heading() is some(heading) {
    one_speed.takes_the_speed_column(result, heading, unit)
      and one_speed.counts_just_what_fits(result, heading, unit)
      and one_speed.counts_each_clear_row(result, heading, unit)
  }

  // Under any heading, a speed with two readings is only counted if a counted row settles it.
  claim if result.grid.heading is not none {
    every mention in result.mentions { one_speed.is_settled(mention.mark, mention.line, result) }
  }

  grid = Grid.of(@text)
  if grid.heading is some(heading) and heading.directions is some(directions) {
    both_ways.listing_of(grid, heading, directions, @unit)
  } else {
    one_speed.listing_of(grid, @unit)
  }
}
