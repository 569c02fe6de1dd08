// What follows from the project. Each value is only worked out again when what it reads changes.
import ../rules/edge
import ../rules/planner
import ../rules/units { Rate, min_rate }
import ./workspace

pub live settings = workspace.project.settings
pub live limits = workspace.project.limits
pub live min_fps = @limits.min_fps
pub live line = @limits.line

pub live takeovers = edge.takeovers(@settings, @min_fps)

live caller_list = workspace.project.callers
pub live reading = @caller_list.read()
pub live speeds: List<Int> = @reading.callers.map(caller => caller.speed)

// The best ladder of each size, and the one that the team has asked for.
pub live ladders = planner.plan(@settings, @speeds, @limits)
pub live ladder = @ladders[@limits.steps - 1]
pub live tally = @ladder.tally(@speeds, @line)

// No setting can be sent at less than this, so no step can go there.
pub live lowest_rate: Rate = @takeovers.first()?.step.rate else min_rate
