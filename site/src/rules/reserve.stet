// What a call keeps back from a connection before the picture gets any of it.
import ./units { Rate }

pub const max_headroom = 50
pub const max_sound = 256

// The percentage of a connection that's kept for when its speed dips.
pub type Headroom = Int where 0 <= it <= max_headroom

// What the sound takes, in kbps.
pub type Sound = Int where 0 <= it <= max_sound

pub data Reserve { headroom: Headroom = 0, sound: Sound = 0 }

pub fn Reserve.is_nothing(self) -> Bool { @headroom == 0 and @sound == 0 }

// Whether the picture and the sound together fit in what the headroom leaves. Nothing is rounded.
pub spec fn Reserve.carries(self, connection: Int, rate: Rate) -> Bool {
  100 * (rate + @sound) <= connection * (100 - @headroom)
}

// The speed that a connection has for video.
pub fn Reserve.for_video(self, connection: Int) -> Int {
  claim result == max(connection * (100 - @headroom) / 100 - @sound, 0)
  claim every rate: Rate { (rate <= result) == @carries(connection, rate) }

  // Setting something aside never makes a connection faster, and setting nothing aside is free.
  claim result <= max(connection, 0)
  claim if @is_nothing() and connection >= 0 { result == connection }

  Int(max(i128(connection) * (100 - @headroom) / 100 - @sound, 0))
}

pub fn Reserve.speeds_for_video(self, connections: [Int]) -> List<Int> {
  connections.map(connection => @for_video(connection))
}

// The slowest whole connection that carries this rate of video.
pub fn Reserve.needs(self, rate: Rate) -> Int {
  claim every connection: Int { (connection >= result) == @carries(connection, rate) }
  claim every connection: Int { (connection >= result) == (@for_video(connection) >= rate) }

  (100 * (rate + @sound)).ceil_div(100 - @headroom)
}
