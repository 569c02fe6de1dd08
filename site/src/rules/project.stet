// Everything that the team has entered. The rest of the page is worked out from this.
import json { Json }
import ./callers { CallerList }
import ./curve { Curve }
import ./planner { Limits }
import ./setting { Setting, SettingId }

pub data Project is Json {
  settings: List<Setting> = [],
  callers: CallerList = CallerList {},
  limits: Limits,
} where are_distinct(settings)

fn are_distinct(settings: [Setting]) -> Bool {
  every later in 0..settings.size {
    settings[..later].all(earlier => {
      earlier.id != settings[later].id and earlier.format != settings[later].format
    })
  }
}

pub fn Project.empty() -> Project {
  Project { limits: Limits { steps: 5, min_fps: 15, line: 700 } }
}

pub fn Project.setting(self, id: SettingId) -> Setting? { @settings.first_where(it => it.id == id) }

pub fn Project.with_limits(self, limits: Limits) -> Project { Project { ..self, limits } }

pub fn Project.with_curve(self, id: SettingId, curve: Curve) -> Project {
  Project { ..self, settings: @settings.map(it => if it.id == id { Setting { ..it, curve } } else { it }) }
}
