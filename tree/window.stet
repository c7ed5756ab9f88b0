// The part of a grid that a question is about.
import ./geometry { Area, Place, max_level }
import ./lanes { CellMask, Mask }

// `extended` is the area, carried on past those of the grid's edges that it touches. So a square is
// inside it if the window has all of its cells that are in the grid.
pub type Window { pub readonly area: Area, pub readonly extended: Area }

// The area has to be inside the grid.
pub fn Window.new(area: Area, grid: Area) -> Window {
  far = 1 << max_level
  extended = Area {
    ..area,
    width: if area.x + area.width == grid.width { far } else { area.width },
    height: if area.y + area.height == grid.height { far } else { area.height },
  }

  Window { area, extended }
}

// Returns the cells of a square that meets the window.
pub inline fn Window.cut(self, place: Place) -> Area {
  place.area().overlap(@area) else panic("the square meets the window")
}

// Returns a square's parts that meet the window, and those that are inside it.
pub inline fn Window.parts_of(self, place: Place) -> (Mask, Mask) {
  claim if place.level >= 2 and not @area.is_empty() {
    every lane in 0..16 {
      part = lanes.part_of(place, lane).area()
      lanes.has(result.0, lane) == (part.overlap(@area) is not none)
        and lanes.has(result.1, lane) == (part.overlap(@area) == part)
    }
  }

  side = 1 << place.level
  (x, y) = (place.x - @area.x, place.y - @area.y)
  if (min(x, y) >= 0) & (x + side <= @area.width) & (y + side <= @area.height) {
    return (lanes.every_lane, lanes.every_lane)
  }

  (lanes.parts_meeting(place, @area), lanes.parts_inside(place, @area))
}

pub inline fn Window.cells_of(self, tile: Place) -> CellMask { lanes.cells_inside(tile, @area) }
