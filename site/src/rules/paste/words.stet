// The words and units that name a column, in a heading of callers or of ratings.
import ./numbers { Unit }

// A hint may head a speed, or something else, such as a kind of connection.
pub const hint_words: List<Text> = ["connection", "rate"]
pub const speed_words: List<Text> = ["speed", "speeds", "bandwidth", "bitrate", "download"]

const column_words: List<Text> =
  speed_words + hint_words + ["rating", "kbps", "mbps", "kbit", "mbit"]

// Whether the text has one of those words, and no digit, as a row of column names would.
pub fn names_a_column(text: Str) -> Bool {
  not has_digit(text) and words_of(text).any(word => column_words.has(word))
}

pub fn has_digit(text: Str) -> Bool { text.bytes.any(byte => byte.is_digit()) }

// The unit that a heading such as "Speed (Mbps)" gives its column.
pub fn unit_in(heading: Str) -> Unit? {
  plain = with_units_as_words(heading)
  words = words_of(plain)
  if words.has("mbps") or words.has("mbit") { return Unit.mbps }
  if words.has("kbps") or words.has("kbit") { return Unit.kbps }

  // "bit" alone is no unit, since a "Bit rate" may be in any.
  if words_of(plain.replace("bit/s", "bps")).has("bps") { return Unit.bps }
  none
}

// Whether the heading gives its column in Gbps or bytes, which aren't read.
pub fn needs_converting(heading: Str) -> Bool {
  unit_in(heading) is none and words_of(with_units_as_words(heading)).any(word => {
    word is "gbps" | "gbit" or word.ends_with("byte") or word.ends_with("bytes")
  })
}

// Turns "Mb/s" into "mbps". As in `read_speed`, a capital B means bytes.
fn with_units_as_words(heading: Str) -> Text {
  heading.replace("B/s", " bytes ").replace("Bps", " bytes ").lower_ascii().replace("b/s", "bps")
}

pub fn words_of(text: Str) -> List<Text> {
  letters = text.lower_ascii().bytes.map(byte => if byte is 'a'..='z' { byte } else { ' ' })
  letters.utf8_lossy().words().map(word => Text(word))
}
