// The part of a grid that a question is about.
import ./geometry { Area, Place, max_level }

// `reach` is the area, extended past those of the grid's edges that it touches. So a square is
// inside `reach` if the window has all of its cells that are in the grid.
pub type Window { pub readonly area: Area, pub readonly reach: Area }

// The area has to be inside the grid.
pub fn Window.new(area: Area, grid: Area) -> Window {
  far = 1 << max_level
  reach = Area {
    ..area,
    width: if area.x + area.width == grid.width { far } else { area.width },
    height: if area.y + area.height == grid.height { far } else { area.height },
  }

  Window { area, reach }
}

// Returns the cells of a square that meets the window.
pub inline fn Window.cut(self, place: Place) -> Area {
  place.area().overlap(@area) else panic("the square meets the window")
}
