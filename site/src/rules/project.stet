// Everything that the team has entered. The rest of the page is worked out from this.
import json { Json }
import ./callers { CallerList }
import ./curve { Curve, Point }
import ./fit { fit }
import ./planner { Limits }
import ./setting { Format, Setting, SettingId, max_settings }
import ./units { Rate }

pub data Project is Json {
  settings: List<Setting> = [],
  callers: CallerList = CallerList {},
  limits: Limits,
} where are_distinct(settings) and has_each_choice(settings, limits)

fn are_distinct(settings: [Setting]) -> Bool {
  every later in 0..settings.size {
    settings[..later].all(earlier => {
      earlier.id != settings[later].id and earlier.format != settings[later].format
    })
  }
}

// Ids are used again, so a choice that outlived its setting would pass to the next that's added.
fn has_each_choice(settings: [Setting], limits: Limits) -> Bool {
  limits.pin_settings.all((_, id) => settings.any(it => it.id == id))
}

pub fn Project.empty() -> Project {
  Project { limits: Limits { steps: 5, min_fps: 15, line: 700 } }
}

pub fn Project.setting(self, id: SettingId) -> Setting? { @settings.first_where(it => it.id == id) }

pub fn Project.with_limits(self, limits: Limits) -> Project {
  claim result.limits == limits and result.settings == @settings and result.callers == @callers

  Project { ..self, limits }
}

pub fn Project.without_reserve(self) -> Project {
  claim result.limits.reserve().is_nothing()

  // The pins stay, and so does everything else.
  claim result.settings == @settings and result.callers == @callers
  claim Limits { ..result.limits, headroom: @limits.headroom, sound: @limits.sound } == @limits

  @with_limits(Limits { ..@limits, headroom: 0, sound: 0 })
}

// Only the team changes its limits and its callers, so work on the curves has to leave them alone.
spec fn Project.differs_only_in_settings(self, other: Project) -> Bool {
  @limits == other.limits and @callers == other.callers
}

spec fn Project.differs_only_in_settings_and_choices(self, other: Project) -> Bool {
  Limits { ..@limits, pin_settings: Map() } == Limits { ..other.limits, pin_settings: Map() }
    and @callers == other.callers
}

// This is none for a pin that's on "Best", and for a rate that isn't pinned.
spec fn Project.choice_at(self, rate: Rate) -> SettingId? { @limits.pin_settings.get(rate) }

pub fn Project.with_curve(self, id: SettingId, curve: Curve) -> Project {
  claim result.differs_only_in_settings(self)

  // That setting gets the curve. No other curve changes, and no rating does.
  claim result.settings.size == @settings.size and every at, before in @settings {
    result.settings[at] == if before.id == id { Setting { ..before, curve } } else { before }
  }

  Project {
    ..self,
    settings: @settings.map(it => if it.id == id { Setting { ..it, curve } } else { it }),
  }
}

pub fn Project.without_setting(self, id: SettingId) -> Project {
  claim result.differs_only_in_settings_and_choices(self)
  claim every rate: Rate {
    result.choice_at(rate) == if @choice_at(rate) == id { none } else { @choice_at(rate) }
  }

  settings = @settings.filter(it => it.id != id)
  Project { ..self, settings, limits: @limits.for_settings(settings) }
}

pub type Refusal = already_there | too_many

pub fn Refusal.reason(self) -> Text {
  match self {
    :already_there => "That setting is already on the chart."
    :too_many => "The chart has room for {max_settings} settings."
  }
}

// Adds a setting, in order of size and then frame rate, and returns its id.
pub fn Project.add_setting(edit self, format: Format, ratings: List<Point>) -> SettingId {
  claim @differs_only_in_settings(old self)

  if @settings.any(it => it.format == format) { fail Refusal.already_there }
  id = @unused_id() else fail Refusal.too_many
  added = Setting { id, format, ratings, curve: fit(ratings) else sketch() }
  @settings = (@settings + [added]).sorted_by(it => (it.format.size, it.format.fps))
  id
}

// A setting that had ratings goes when they do. One that was only ever sketched stays.
pub fn loses_ratings(setting: Setting, ratings: Map<Format, List<Point>>) -> Bool {
  not setting.ratings.is_empty() and not ratings.has(setting.format)
}

// Replaces all the ratings. A curve whose ratings haven't changed keeps its shape.
pub fn Project.with_ratings(self, ratings: Map<Format, List<Point>>, refits: Bool) -> Project {
  claim if succeeds { result.differs_only_in_settings_and_choices(self) }

  // A choice lasts just if its setting does, even when a new setting is given the same id.
  claim if succeeds {
    every rate: Rate {
      result.choice_at(rate)
        == if @settings.any(it => @choice_at(rate) == it.id and not loses_ratings(it, ratings)) {
          @choice_at(rate)
        } else {
          none
        }
    }
  }

  kept = @settings.filter(it => not loses_ratings(it, ratings))
  var project = Project {
    ..self,
    limits: @limits.for_settings(kept),
    settings: kept.map(it => rerated(it, ratings.get(it.format) else [], refits)),
  }

  for format, points in ratings {
    if not kept.any(it => it.format == format) { _ = project.add_setting(format, points) }
  }

  project
}

fn rerated(setting: Setting, ratings: List<Point>, refits: Bool) -> Setting {
  if refits and in_order(ratings) != in_order(setting.ratings) and fit(ratings) is some(curve) {
    return Setting { ..setting, ratings, curve }
  }

  Setting { ..setting, ratings }
}

fn in_order(ratings: [Point]) -> List<Point> { ratings.sorted_by(it => (it.rate, it.score)) }

fn Project.unused_id(self) -> SettingId? {
  for id in 0..max_settings {
    if @setting(id) is none { return id }
  }

  none
}

// A curve to start from when there are no ratings. It stays low, so that it makes no promises.
fn sketch() -> Curve {
  Curve.through([
    Point { rate: 100, score: 50 },
    Point { rate: 400, score: 250 },
    Point { rate: 1600, score: 350 },
  ])
}

// A new pin is on "Best".
pub fn Project.with_pin(self, pin: Rate) -> Project {
  claim result.differs_only_in_pins(self)
  claim every rate: Rate {
    result.limits.pins.has(rate) == (rate == pin or @limits.pins.has(rate))
  }

  claim every rate: Rate { result.choice_at(rate) == @choice_at(rate) }

  if @limits.pins.has(pin) { return self }
  @with_limits(Limits { ..@limits, pins: (@limits.pins + [pin]).sorted() })
}

pub fn Project.without_pin(self, pin: Rate) -> Project {
  claim result.differs_only_in_pins(self)
  claim every rate: Rate {
    result.limits.pins.has(rate) == (rate != pin and @limits.pins.has(rate))
  }

  // Its choice is forgotten, and the other pins keep theirs.
  claim every rate: Rate {
    result.choice_at(rate) == if rate == pin { none } else { @choice_at(rate) }
  }

  var pin_settings = @limits.pin_settings
  pin_settings.swap_remove(pin)
  pins = @limits.pins.filter(other => other != pin).sorted()
  @with_limits(Limits { ..@limits, pins, pin_settings })
}

// Moving a step pins it, so there may be no pin at `from` yet.
pub fn Project.with_pin_moved(self, from: Rate, to: Rate) -> Project {
  // Two pins at one rate would become one.
  proved require to == from or not @limits.pins.has(to)
  claim result.differs_only_in_pins(self)
  claim every rate: Rate {
    result.limits.pins.has(rate) == (rate == to or (rate != from and @limits.pins.has(rate)))
  }

  // The choice goes with the pin, so a new pin has none. The other pins keep theirs.
  claim every rate: Rate {
    result.choice_at(rate)
      == if rate == to { @choice_at(from) } else if rate == from { none } else { @choice_at(rate) }
  }

  var pin_settings = @limits.pin_settings
  if pin_settings.swap_remove(from) is some(id) { pin_settings[to] = id }
  pins = (@limits.pins.filter(pin => pin != from) + [to]).sorted()
  @with_limits(Limits { ..@limits, pins, pin_settings })
}

// Chooses the setting of the pin at this rate, or puts it back on "Best".
pub fn Project.with_pin_setting(self, pin: Rate, choice: SettingId?) -> Project {
  require @limits.pins.has(pin)
  require if choice is some(id) { @settings.any(it => it.id == id) }
  claim result.differs_only_in_pins(self) and result.limits.pins == @limits.pins
  claim every rate: Rate {
    result.choice_at(rate) == if rate == pin { choice } else { @choice_at(rate) }
  }

  var pin_settings = @limits.pin_settings
  if choice is some(id) { pin_settings[pin] = id } else { pin_settings.swap_remove(pin) }
  @with_limits(Limits { ..@limits, pin_settings })
}

pub fn Project.without_pins(self) -> Project {
  claim result.differs_only_in_pins(self) and result.limits.pins.is_empty()

  @with_limits(Limits { ..@limits, pins: [], pin_settings: Map() })
}

spec fn Project.differs_only_in_pins(self, other: Project) -> Bool {
  @settings == other.settings
    and @callers == other.callers
    and Limits { ..@limits, pins: other.limits.pins, pin_settings: other.limits.pin_settings }
      == other.limits
}
