// What follows from the project. Each value is only worked out again when what it reads changes.
import ../rules/edge
import ./workspace

pub live settings = workspace.project.settings
pub live limits = workspace.project.limits
pub live min_fps = @limits.min_fps

pub live takeovers = edge.takeovers(@settings, @min_fps)
