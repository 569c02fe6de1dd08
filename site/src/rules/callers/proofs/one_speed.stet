// Why what's true of each row under a heading of one speed is true of the whole listing.
part of one_speed

// A row that's read has one speed, from its own column, and a clear row is read.
spec fn is_read_by_heading(
  finding: Finding<List<Mention>>,
  row: Row,
  heading: Heading,
  style: Style,
) -> Bool {
  (if finding is :read(found) {
    not style.needs_converting
      and found.size == 1
      and found[0].line == row.raw.line
      and is_from_its_column(found[0].as_written(), row, heading, style.unit)
      and (fits(row, heading, style.unit) or not heading.has_several_titles())
  })
    and if not style.needs_converting
        and row.raw.line >= heading.raw.line
        and clear_speed(row, heading, style.unit) is some(speed) {
          finding is :read(found) and found[0].as_written() == speed
        }
}

proof fn keeps_what_each_row_gave(
  listing: Listing,
  findings: [Finding<List<Mention>>],
  style: Style,
) {
  require listing.has_just(findings)
  require every at, row in listing.grid.rows {
    if findings[at] is :read(found) {
      every mention in found {
        mention.line == row.raw.line and is_rightly_named(mention, row, listing.grid.heading)
      }
    }
  }

  require if listing.grid.heading is some(heading) {
    style.needs_converting == heading.speed_needs_converting()
      and every at, row in listing.grid.rows {
        findings[at] is :unread(_) or is_read_by_heading(findings[at], row, heading, style)
      }
  }

  claim listing.names_each_rightly()
  claim if listing.grid.heading is some(heading) {
    takes_the_speed_column(listing, heading, style.unit)
      and counts_just_what_fits(listing, heading, style.unit)
  }
}

// A row that settles another's mark has no unclear one itself, so it's counted.
proof fn settles_by_counted_lines(
  listing: Listing,
  findings: [Finding<List<Mention>>],
  settled: [Finding<List<Mention>>],
  decimals: DecimalLines,
  style: Style,
) {
  require listing.has_just(settled) and findings.size == settled.size
  require decimals == DecimalLines.shown_by(findings)
  require every at, finding in findings {
    if finding is :read(found) and found.all(one => decimals.settle(one)) {
      settled[at] == finding
    } else {
      settled[at] is :unread(_)
    }
  }

  require if listing.grid.heading is some(heading) {
    every at, row in listing.grid.rows { is_read_by_heading(findings[at], row, heading, style) }
  }

  claim if listing.grid.heading is not none {
    every mention in listing.mentions { is_settled(mention.mark, mention.line, listing) }
  }

  claim if listing.grid.heading is some(heading) and not style.needs_converting {
    counts_each_clear_row(listing, heading, style.unit)
  }

  heading = listing.grid.heading else return
  prove every finding in findings {
    if finding is :read(found) {
      found.size == 1 and if decimals.settle(found[0]) { listing.mentions.has(found[0]) }
    }
  }

  prove every mention in listing.mentions {
    decimals.settle(mention)
      and any finding in findings { finding is :read(found) and found[0] == mention }
  }

  // So `decimals` has just the counted lines that show each mark.
  prove every line in decimals.commas {
    any it in listing.mentions { it.line == line and it.mark == :decimal(:comma) }
  }

  prove every line in decimals.points {
    any it in listing.mentions { it.line == line and it.mark == :decimal(:point) }
  }

  prove every it in listing.mentions { it.mark != :decimal(:comma) or decimals.commas.has(it.line) }
  prove every it in listing.mentions { it.mark != :decimal(:point) or decimals.points.has(it.line) }
  prove every finding in findings {
    if finding is :read(found) and is_settled(found[0].mark, found[0].line, listing) {
      decimals.settle(found[0])
    }
  }

  // A clear row is read, so only its mark could keep it from being counted.
  prove every at, row in listing.grid.rows {
    if not style.needs_converting
        and row.raw.line > heading.raw.line
        and clear_speed(row, heading, style.unit) is some(speed)
        and is_settled(speed.mark, row.raw.line, listing) {
      findings[at] is :read(found) and decimals.settle(found[0]) and listing.counts(row.raw.line)
    }
  }
}
