// Reads the numbers in a paste, and the units that follow them.
import unicode

pub table Unit | label: Str | digits: Int {
  kbps         | "kbps"     | 0
  mbps         | "Mbps"     | 3
  bps          | "bps"      | -3
}

// Nothing is faster than 10 Gbps, so a larger number is more likely a phone number or a date.
const fastest_speed = 10_000_000

pub const spellings: List<(Text, Unit)> = [
  ("kbps", :kbps), ("kbit/s", :kbps), ("kbit", :kbps), ("kb/s", :kbps), ("k", :kbps),
  ("mbps", :mbps), ("mbit/s", :mbps), ("mbit", :mbps), ("mb/s", :mbps), ("m", :mbps),
]

// Reads a speed such as "450", "1,200 kbps" or "1.5M" as whole kbps, rounded down.
pub fn read_speed(text: Str, usual: Unit) -> Int? {
  (number, unit) = try number_and_unit(text, usual)
  kbps_of(number, unit)
}

// Divides "1.5 Mbps" into its number and its unit, which is the `usual` one if it has none.
pub fn number_and_unit(text: Str, usual: Unit) -> (Text, Unit)? {
  // With a capital B, these are bytes, and reading them as bits would be wrong by eight times.
  if text.ends_with("B/s") or text.ends_with("Bps") { return none }
  lower = text.lower_ascii()
  for (spelling, unit) in spellings {
    if lower.strip_suffix(spelling) is some(number) { return (unicode.trim(number), unit) }
  }

  (lower, usual)
}

pub fn kbps_of(number: Str, unit: Unit) -> Int? {
  kbps = try read_scaled(number, unit.digits)
  if kbps <= fastest_speed { kbps } else { none }
}

// Reads a number that isn't negative, and moves its point right by `places`, or left if that's
// negative. Working on the digits keeps 1.15 Mbps from becoming 1,149 kbps.
pub fn read_scaled(number: Str, places: Int) -> Int? {
  plain = if has_thousands(number) { number.replace(",", "") } else { number.replace(",", ".") }
  (whole, after) = plain.cut('.')
  fraction = after else ""
  if not are_digits("{whole}{fraction}") { return none }
  if places < 0 {
    return "0{whole.first_bytes(max(whole.size + places, 0))}".to_int()
  }

  "0{whole}{fraction.pad_end(places, fill: '0').first_bytes(places)}".to_int()
}

// The comma in "1,200" marks thousands, and those in "1,5" and "0,750" are decimal points.
pub fn has_thousands(number: Str) -> Bool {
  groups = number.cut('.').0.split(',').list()
  1 <= groups[0].size <= 3
    and not groups[0].starts_with("0")
    and groups[1..].all(it => it.size == 3)
}

pub fn are_digits(text: Str) -> Bool {
  not text.is_empty() and text.bytes.all(byte => byte.is_digit())
}
