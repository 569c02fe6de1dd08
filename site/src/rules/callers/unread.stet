// Why a row of callers is left out.
import ../paste/dividing { RawRow }
import ../paste/problem { Problem, two_dividers_reason }

pub type Unread =
  | no_speed
  | several_numbers
  | unclear_comma
  | needs_heading
  | no_speed_column
  | after_speed
  | too_wide
  | unconverted
  | two_readings
  | two_dividers
  | above_heading
  | undivided
  | no_download
  | no_upload
  | shifted_speeds
  | repeated_direction

table Unread.reason(self) -> Str {
  :no_speed           => "doesn't end with a speed"
  :several_numbers    => "has more than one number that could be the speed"
  :unclear_comma      => "could be read two ways, so put a comma and a space after the name"
  :needs_heading      => "needs a heading such as “ID,Speed”, or Mbps if the commas are decimal points"
  :no_speed_column    => "has no speed in a column headed “Speed”"
  :after_speed        => "has something after its speed that isn't headed “Name” or “ID”"
  :too_wide           => "has more columns than the heading, so its name isn't clear"
  :unconverted        => "is under a heading in Gbps or bytes, so convert the speeds to kbps or Mbps"
  :two_readings       => "has a speed whose comma or point could mark thousands or decimals, so write it in whole kbps, as in “1250 kbps”"
  :two_dividers       => two_dividers_reason
  :above_heading      => "is above the heading"
  :undivided          => "has nothing to divide it into the heading's columns"
  :no_download        => "has no download speed that can be read"
  :no_upload          => "has no upload speed that can be read"
  :shifted_speeds     => "has more columns than the heading, so its speeds aren't clear"
  :repeated_direction => "is under a heading with “download” or “upload” in several columns, so keep one of each"
}

pub fn Unread.problem(self, raw: RawRow) -> Problem {
  Problem { line: raw.line, text: raw.text, reason: @reason() }
}
