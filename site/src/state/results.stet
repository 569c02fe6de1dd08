// What follows from the project. Each value is only worked out again when what it reads changes.
import ../rules/answer { Answer }
import ../rules/edge
import ../rules/roster { roster }
import ../rules/units { Rate, min_rate, rate_text }
import ./workspace

pub live settings = workspace.project.settings
pub live limits = workspace.project.limits
pub live min_fps = @limits.min_fps
pub live line = @limits.line
pub live reserve = @limits.reserve()

// Until something is set aside, a connection is all for video, and the page needn't tell them
// apart.
pub live has_reserve = not @reserve.is_nothing()

// A video rate, in words that can't be taken for a connection.
pub fn video_text(kbps: Int) -> Text {
  if @has_reserve { "{rate_text(kbps)} of video" } else { rate_text(kbps) }
}

pub live takeovers = edge.takeovers(@settings, @min_fps)

live caller_list = workspace.project.callers
pub live reading = @caller_list.read()
pub live connections: List<Int> = @reading.callers.map(caller => caller.speed)

// What each connection has for video, which is what steps are compared with.
pub live speeds = @reserve.speeds_for_video(@connections)

// The best ladder of each size, and the one that the team has asked for.
pub live answer = Answer.of(workspace.project, @connections)
pub live ladders = @answer.by_size
pub live ladder = @answer.ladder
pub live tally = @answer.tally
pub live unkept_pins = @limits.pins.filter(pin => not @ladder.steps.any(it => it.rate == pin))

// What each caller would get.
pub live entries = roster(@ladder, @reading.callers, @line, @reserve)

// A proof can't follow live values, so these are checked after each event of every page test.
tested claim @ladder.steps.size <= workspace.project.limits.steps
tested claim @ladder.min_fps == workspace.project.limits.min_fps
tested claim @connections == workspace.project.callers.read().callers.map(caller => caller.speed)
tested claim @speeds == workspace.project.limits.reserve().speeds_for_video(@connections)
tested claim @tally == @ladder.tally(@speeds, workspace.project.limits.line)

// No setting can be sent at less than this, so no step can go there.
pub live lowest_rate: Rate = @takeovers.first()?.step.rate else min_rate
