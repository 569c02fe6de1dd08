// A caller's speed, and whether its comma or point could be read two ways. Only another row can
// settle that, and the two readers differ on which: any other row with one speed, but with both
// directions, only a row that's counted, and only in the same column.
import ../paste/numbers { Unit, has_thousands, kbps_of, number_and_unit }

// What a number shows of its comma or point. It's `decimal` where it can't mark thousands, as in
// "0,750", and `unclear` where either reading is likely, as in "1,250" Mbps or "1.200" kbps.
pub type Mark = plain | decimal(Sign) | unclear(Sign)
pub type Sign = comma | point

pub data Speed { kbps: Int, mark: Mark }

// Reads an unclear mark as a decimal point, which only the rest of the paste can confirm.
pub fn read_callers_speed(text: Str, usual: Unit) -> Speed? {
  (number, unit) = try number_and_unit(text, usual)
  mark = mark_in(number, unit)
  kbps = try kbps_of(if mark is :unclear(_) { number.replace(",", ".") } else { number }, unit)
  Speed { kbps, mark }
}

fn mark_in(number: Str, unit: Unit) -> Mark {
  sign = if number.has('.') { Sign.point } else { Sign.comma }
  (whole, some(rest)) = number.cut(if sign == :point { '.' } else { ',' }) else return :plain
  if rest.has(',') { return :plain }
  if whole.has(',') or not has_thousands("{whole},{rest}") { return :decimal(sign) }
  if (sign == :comma) == (unit == :mbps) { :unclear(sign) } else { :plain }
}
