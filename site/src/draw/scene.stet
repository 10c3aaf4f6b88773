// The picture's own coordinates, and the part of it that the window shows. A unit of the picture
// is ten centimeters of the lake, and y points down.

pub const width = 1600.0
pub const height = 900.0
pub const horizon = 630.0

// Where the swans start their run.
pub const start_x = 420.0
pub const waterline = 745.0

pub data Point { x: F64, y: F64 }
pub Point is vector

pub fn units(centimeters: Int) -> F64 { F64(centimeters) / 10.0 }
pub fn x_of(position: Int) -> F64 { start_x + units(position) }
pub fn y_of(height_above_water: Int) -> F64 { waterline - units(height_above_water) }

// `scale` is in the page's pixels to a unit, however many of the screen's each of those has.
pub data Camera { scale: F64, left: F64, top: F64, width: F64, height: F64 }

// A tall window shows this much of the lake at a time, since all of it would make the swans specks.
const narrow_width = 700.0

// It also shows more water in the foreground, to go behind its taller controls.
const narrow_height = 1240.0

// The flock is never drawn above the first of these heights. All that the player aims by is between
// the other two, from the start line's name down to the buoy's distance.
const flock_top = 60.0
pub const guides_top = 195.0
const guides_bottom = waterline + 45.0

// The buoy's distance hangs from this height. Its type never shrinks below this many pixels, so in
// a small picture it reaches down past `guides_bottom`.
pub const distance_top = waterline + 24.0
const least_type = 11.0

// How many pixels the words and buttons take up, at the top and the bottom of the window.
pub data Margins { top: F64 = 0.0, bottom: F64 = 0.0 }
pub Margins is vector

// Fits the picture to a window. If it can't all be shown, `focus` is kept near the middle. The
// picture slides up to keep the lane out of the margins, and shrinks if that isn't enough.
pub fn Camera.new(
  window_width: F64,
  window_height: F64,
  focus: F64,
  margins: Margins = Margins {},
) -> Camera {
  is_wide = window_width > window_height
  (least_width, least_height) = if is_wide {
    (width, height)
  } else {
    (narrow_width, narrow_height)
  }

  // A window that's far under README.md's limit may have no room between its margins.
  floor = max(window_height - margins.bottom, margins.top + window_height / 4.0)
  type_floor = floor - min(least_type + 2.0, window_height / 8.0)
  scale = min(
    min(window_width / least_width, window_height / least_height),
    min(
      scale_to_fit(guides_bottom, floor, margins),
      scale_to_fit(distance_top, type_floor, margins),
    ),
  )
  (shown_width, shown_height) = (window_width / scale, window_height / scale)
  left = if shown_width >= width {
    (width - shown_width) / 2.0
  } else {
    (focus - shown_width / 2.0).clamp(0.0, width - shown_width)
  }

  resting_top = (height - shown_height) * (if is_wide { 0.55 } else { 0.2 })
  least_top = max(guides_bottom - floor / scale, distance_top - type_floor / scale)
  top = max(least_top, min(resting_top, guides_top - margins.top / scale))
  Camera { scale, left, top, width: shown_width, height: shown_height }
}

// The largest scale at which a height of the picture can be above a pixel of the window, with the
// flock still in the window and the start line below the top bar.
fn scale_to_fit(y: F64, pixel: F64, margins: Margins) -> F64 {
  min(pixel / (y - flock_top), (pixel - margins.top) / (y - guides_top))
}

// Slides the picture as little as will keep all that's between two of its heights out of the
// margins, and shrinks it if that isn't enough.
pub fn Camera.framing(self, from_y: F64, to_y: F64, margins: Margins) -> Camera {
  window_height = @height * @scale
  room = max(window_height - margins.top - margins.bottom, window_height / 4.0)
  scale = min(@scale, room / (to_y - from_y))
  shown_width = @width * @scale / scale
  Camera {
    scale,
    left: @left - (shown_width - @width) / 2.0,
    top: min(max(@top, to_y - (margins.top + room) / scale), from_y - margins.top / scale),
    width: shown_width,
    height: window_height / scale,
  }
}

// The size of the buoy's distance, in units.
pub fn Camera.distance_size(self) -> F64 { max(16.0, least_type / @scale) }

pub fn Camera.right(self) -> F64 { @left + @width }
pub fn Camera.bottom(self) -> F64 { @top + @height }

pub fn blend(from: F64, to: F64, part: F64) -> F64 { from + (to - from) * part }

// Goes from 0 to 1 as `part` does, starting and stopping gently.
pub fn ease(part: F64) -> F64 {
  t = part.clamp(0.0, 1.0)
  t * t * (3.0 - 2.0 * t)
}

// A number from 0 up to 1 that looks random, but is always the same for the same seeds.
pub fn noise(seed: Int, salt: Int = 0) -> F64 {
  ((F64(seed) * 12.9898 + F64(salt) * 78.233).sin_full_range() * 43758.5453).floor_mod(1.0)
}
