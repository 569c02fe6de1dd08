// Why what's true of each row under both directions is true of the whole listing.
part of both_ways

// A row that has a pair gives one mention, at the slower speed, and any other row gives none.
spec fn gives_the_slower(
  finding: Finding<List<Mention>>,
  speeds: Pair?,
  row: Row,
  heading: Heading,
) -> Bool {
  pair = speeds else return finding is :unread(_)
  finding is :read(found)
    and found.size == 1
    and found[0].line == row.raw.line
    and found[0].speed == min(pair.download.kbps, pair.upload.kbps)
    and found[0].mark == :plain
    and is_rightly_named(found[0], row, heading)
}

proof fn counts_the_settled_pairs(
  listing: Listing,
  heading: Heading,
  chosen: Unit,
  pairs: [Finding<Pair>],
  settled: [Finding<List<Mention>>],
  decimals: DecimalColumns,
) {
  spec rows = listing.grid.rows

  require listing.has_just(settled) and pairs.size == rows.size
  require decimals == DecimalColumns.shown_by(pairs)
  require every at, row in rows { pair_of(pairs[at]) == pair_in(row, heading, chosen) }
  require every at, row in rows {
    gives_the_slower(
      settled[at],
      if decimals.accept(pairs[at]) { pair_of(pairs[at]) } else { none },
      row,
      heading,
    )
  }

  claim takes_the_slower(listing, heading, chosen)
  claim counts_just_the_clear(listing, heading, chosen)
  claim every mention in listing.mentions { mention.mark == :plain }

  prove every at, row in rows { listing.counts(row.raw.line) == decimals.accept(pairs[at]) }

  // So `decimals` has just the marks that a counted row shows in each column.
  prove every sign: Sign {
    decimals.download.settle(:unclear(sign)) == any at in 0..rows.size {
      listing.counts(rows[at].raw.line)
        and pair_in(rows[at], heading, chosen)?.download.mark == :decimal(sign)
    }
  }

  prove every sign: Sign {
    decimals.upload.settle(:unclear(sign)) == any at in 0..rows.size {
      listing.counts(rows[at].raw.line)
        and pair_in(rows[at], heading, chosen)?.upload.mark == :decimal(sign)
    }
  }
}
