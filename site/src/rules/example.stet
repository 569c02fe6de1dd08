// A made-up study, so that the first visit has something to explore.
import random
import ./callers { CallerList }
import ./curve { Point }
import ./fit { fit }
import ./project { Project }
import ./setting { Format, FrameRate, PictureSize, Setting, SettingId }
import ./units { Rate, max_score }

// Viewers' ratings climb to `ceiling`, and are halfway there at the rate `halfway`.
data Study { size: PictureSize, fps: FrameRate, ceiling: F64, halfway: F64, rates: List<Rate> }

const studies: List<Study> = [
  Study {
    size: 180,
    fps: 10,
    ceiling: 640.0,
    halfway: 36.0,
    rates: [30, 45, 70, 110, 180, 300, 500],
  },
  Study {
    size: 240,
    fps: 15,
    ceiling: 760.0,
    halfway: 72.0,
    rates: [50, 75, 110, 170, 260, 450, 900],
  },
  Study {
    size: 360,
    fps: 20,
    ceiling: 860.0,
    halfway: 140.0,
    rates: [90, 140, 210, 320, 500, 900, 1600],
  },
  Study {
    size: 480,
    fps: 30,
    ceiling: 930.0,
    halfway: 270.0,
    rates: [160, 260, 400, 620, 950, 1600, 3000],
  },
  Study {
    size: 720,
    fps: 30,
    ceiling: 985.0,
    halfway: 540.0,
    rates: [330, 520, 800, 1250, 2000, 3400, 6000],
  },
]

const first_names =
  "Ada Bilal Chen Dara Eli Farah Gus Hana Ivo Jo Kofi Lena Mateo Nia Omar Pia Quinn Rosa Sami Tess"

const last_names = "Abbott Bose Costa Diaz Evans Fofana Gray Haddad Ito Jensen Khan Lund"

pub const example: Project = Project {
  ..Project.empty(),
  settings: List.filled_by(studies.size, at => rate_setting(at, studies[at])),
  callers: CallerList { text: caller_lines() },
}

// Three viewers rate each clip, and don't quite agree.
fn rate_setting(id: SettingId, study: Study) -> Setting {
  var rng = random.new(u64(id + 11)), ratings = List<Point>()
  for rate in study.rates {
    typical = study.ceiling / (1.0 + (study.halfway / F64(rate)).pow(2.4))
    for _ in 0..3 {
      score =
        (typical / 10.0 + (rng.float() - 0.5) * 10.0).round().to_int_clamped(0, max_score / 10)
      ratings.push(Point { rate, score: score * 10 })
    }
  }

  curve = fit(ratings) else panic("every study has ratings")
  Setting { id, format: Format { size: study.size, fps: study.fps }, ratings, curve }
}

// Two callers in five are on a mobile connection, and the rest are on broadband.
fn caller_lines() -> Text {
  var rng = random.new(7), lines = List<Text>()
  for last in last_names.words() {
    for first in first_names.words() {
      (usual, spread) = if rng.below(5) < 2 { (300.0, 1.7) } else { (1500.0, 1.3) }
      bell = rng.float() + rng.float() + rng.float() - 1.5
      lines.push("{first} {last}, {(usual * (bell * spread).exp()).to_fixed(0)}")
    }
  }

  rng.shuffle(edit lines)
  lines.join("\n")
}

pub fn has_its_callers(project: Project) -> Bool { project.callers == example.callers }

pub fn has_its_ratings(project: Project) -> Bool {
  project.settings.any(setting => example.settings.any(it => it.ratings == setting.ratings))
}
