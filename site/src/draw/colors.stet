// Each lake's light. The skies are kept dark enough for a white bird to stand out.
import ./scene { Point }
import ../rules/lakes { Lake }

// These mean the same on every lake. Gold is for aiming, mint is for shelter, and coral is for
// trouble.
pub const gold = "#ffd98a"
pub const mint = "#9df5d8"
pub const coral = "#ff9f8f"
pub const white = "#fffdf8"

// This goes behind words and marks, so that they show against any sky.
pub const dark = "#101634"

// The edge of a cross, a warning or the arrow. test/painted.mjs knows a mark by it.
pub const mark_edge = "{dark}a0"

pub data Colors {
  // These run from overhead down to the horizon.
  sky: List<Str>,
  // These run from the horizon to the foreground.
  water: List<Str>,
  light: Str,
  sun: Point,
  cloud: Str,
  far_hills: Str,
  near_hills: Str,
  forest: Str,
  bank: Str,
  // How tall the hills are, where 1 is usual.
  relief: F64 = 1.0,
}

pub fn of(lake: Lake) -> Colors {
  match lake {
    :dawn => Colors {
      sky: ["#1f2f5e", "#454d8a", "#8a6a9e", "#dd8f92", "#ffcf9a"],
      water: ["#e9a794", "#6f5f93", "#232d58"],
      light: "#ffe6b8",
      sun: Point { x: 1400.0, y: 505.0 },
      cloud: "#f7b3a8",
      far_hills: "#9a76a0",
      near_hills: "#66568c",
      forest: "#37345f",
      bank: "#1a1f3d",
      relief: 0.8,
    }
    :willow => Colors {
      sky: ["#17508f", "#2a6fb0", "#448cc4", "#74b1d4", "#cfe6dc"],
      water: ["#8fc4cf", "#35819f", "#14466a"],
      light: "#fffbe0",
      sun: Point { x: 1450.0, y: 170.0 },
      cloud: "#d5e9f7",
      far_hills: "#6ba3b0",
      near_hills: "#4a8b7c",
      forest: "#26594b",
      bank: "#15392f",
      relief: 0.6,
    }
    :tarn => Colors {
      sky: ["#143b4f", "#22596b", "#437d82", "#a39e7c", "#f6c777"],
      water: ["#d3b278", "#3d6f73", "#122f3e"],
      light: "#ffe2a0",
      sun: Point { x: 1480.0, y: 330.0 },
      cloud: "#ecd09c",
      far_hills: "#5f8486",
      near_hills: "#4d6264",
      forest: "#7a4226",
      bank: "#271d1c",
      relief: 1.5,
    }
    :gale => Colors {
      sky: ["#1b2233", "#2f3b52", "#4a5a70", "#74838c", "#c5c3a5"],
      water: ["#8b9896", "#3b5162", "#161f30"],
      light: "#f1ecc8",
      sun: Point { x: 1470.0, y: 420.0 },
      cloud: "#8c9aae",
      far_hills: "#5d6e7e",
      near_hills: "#404f60",
      forest: "#253240",
      bank: "#11171f",
      relief: 1.15,
    }
    :mist => Colors {
      sky: ["#30504f", "#466865", "#62827a", "#879f8f", "#bcc6aa"],
      water: ["#a3b39f", "#55756f", "#243d40"],
      light: "#f3f2d5",
      sun: Point { x: 1460.0, y: 470.0 },
      cloud: "#c3d0bf",
      far_hills: "#8ba394",
      near_hills: "#728d82",
      forest: "#4d6a62",
      bank: "#1d3130",
      relief: 0.45,
    }
    :aurora => Colors {
      sky: ["#050a1e", "#0a1636", "#10284c", "#17435e", "#2b6f72"],
      water: ["#25606a", "#102c4a", "#060c20"],
      light: "#e4f1ff",
      sun: Point { x: 1440.0, y: 190.0 },
      cloud: "#27496b",
      far_hills: "#3c5f82",
      near_hills: "#1e3858",
      forest: "#0b1a30",
      bank: "#040915",
      relief: 1.3,
    }
  }
}
