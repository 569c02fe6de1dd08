// A video setting, with the viewers' ratings of it and the curve that the team drew through them.
import json { Json }
import ./curve { Curve, Point }

pub const max_settings = 12

// A picture's size is its height in pixels, as in "360p".
pub type PictureSize = Int where 48 <= it <= 4320, "Enter a height from 48 to 4320."
pub type FrameRate = Int where 1 <= it <= 120, "Enter a whole number from 1 to 120."

// An id also picks the setting's color.
pub type SettingId = Int where 0 <= it < max_settings

pub data Format is Json { size: PictureSize, fps: FrameRate }

pub data Setting is Json { key id: SettingId, format: Format, ratings: List<Point>, curve: Curve }

pub fn Format.label(self) -> Text { "{@size}p · {@fps} fps" }
