// Which rows of a paste are the same caller.
part of callers

// Under a heading with a name or an id, no other column says which rows are the same caller.
pub proof fn only_labels_match_rows(
  list: CallerList,
  a: Mention,
  b: Mention,
  row_a: Row,
  row_b: Row,
  heading: Heading,
) {
  spec grid = list.listing().grid

  require grid.heading == some(heading)
    and heading.has_several_titles()
    and heading.titles.has(:label)
  require list.listing().mentions.has(a) and grid.rows.has(row_a) and comes_from(a, row_a, heading)
  require list.listing().mentions.has(b) and grid.rows.has(row_b) and comes_from(b, row_b, heading)

  claim are_namesakes(a, b) == have_same_labels(row_a, row_b, heading)

  // No two rows begin on one line, so these are the rows that named the two mentions.
  prove every row in grid.rows { row.raw.line != a.line or row == row_a }
  prove every row in grid.rows { row.raw.line != b.line or row == row_b }
  rightly_named_rows_match(a, b, row_a, row_b, heading)
}

// The steps match each of a mention's labels with its column.
proof fn rightly_named_rows_match(
  a: Mention,
  b: Mention,
  row_a: Row,
  row_b: Row,
  heading: Heading,
) {
  require heading.has_several_titles() and heading.titles.has(:label)
  require comes_from(a, row_a, heading) and is_rightly_named(a, row_a, heading)
  require comes_from(b, row_b, heading) and is_rightly_named(b, row_b, heading)
  claim are_namesakes(a, b) == have_same_labels(row_a, row_b, heading)

  spec columns = heading.label_columns else []
  prove every at, title in heading.titles {
    title != :label or any column in columns { column == at }
  }

  prove a.labels == columns.map(at => label_at(row_a, at))
  prove b.labels == columns.map(at => label_at(row_b, at))
  prove a.labels.size == columns.size and b.labels.size == columns.size
  prove every i, at in columns { a.labels[i] == label_at(row_a, at) }
  prove every i, at in columns { b.labels[i] == label_at(row_b, at) }
  prove a.is_anonymous() != is_named(row_a, heading)
  prove b.is_anonymous() != is_named(row_b, heading)

  // Two identities match just if each label does, and so each column.
  prove (a.identity() == b.identity())
    == every i in 0..columns.size { a.identity()[i] == b.identity()[i] }
  prove every i in 0..columns.size {
    a.identity()[i] == unicode.name_key(a.labels[i])
      and b.identity()[i] == unicode.name_key(b.labels[i])
  }

  prove (a.identity() == b.identity()) == every at in columns {
    unicode.name_key(label_at(row_a, at)) == unicode.name_key(label_at(row_b, at))
  }
}

// Whether this is the mention's row, and its columns line up with the heading's.
spec fn comes_from(mention: Mention, row: Row, heading: Heading) -> Bool {
  row.raw.line == mention.line and row.columns.size > 1 and row.width() <= heading.titles.size
}

// Whether neither row is unnamed, and they match in each column that's a name or an id.
spec fn have_same_labels(a: Row, b: Row, heading: Heading) -> Bool {
  is_named(a, heading) and is_named(b, heading) and every at, title in heading.titles {
    title != :label or unicode.name_key(label_at(a, at)) == unicode.name_key(label_at(b, at))
  }
}

spec fn is_named(row: Row, heading: Heading) -> Bool {
  any at, title in heading.titles { title == :label and label_at(row, at) != "" }
}

// Under several columns, none of which is a name or an id, nobody is merged as a repeat.
proof fn only_labels_make_repeats(listing: Listing, merges: Bool) {
  require listing.names_each_rightly()
  claim if listing.grid.heading is some(heading)
      and heading.has_several_titles()
      and not heading.titles.has(:label) {
    Headcount.of(listing.mentions, merges).callers.size == listing.mentions.size
  }

  heading = listing.grid.heading else return
  if not heading.has_several_titles() or heading.titles.has(:label) { return }

  // With no name or id to go by, every caller is anonymous.
  prove every mention in listing.mentions { mention.is_anonymous() }
}
