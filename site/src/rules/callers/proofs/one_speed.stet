// Why what's true of each row under a heading of one speed is true of the whole listing.
part of one_speed

// A row that's read has one speed, from its own column, and a clear row is read.
spec fn is_read_by_heading(
  finding: Finding<List<Mention>>,
  row: Row,
  heading: Heading,
  style: Style,
) -> Bool {
  (if finding is :read(found) {
    not style.needs_converting
      and found.size == 1
      and found[0].line == row.raw.line
      and is_from_its_column(found[0].as_written(), row, heading, style.unit)
      and (fits(row, heading, style.unit) or not heading.has_several_titles())
  })
    and if not style.needs_converting
        and row.raw.line >= heading.raw.line
        and clear_speed(row, heading, style.unit) is some(speed) {
          finding is :read(found) and found[0].as_written() == speed
        }
}
