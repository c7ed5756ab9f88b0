type Edge = Int where -3 <= it <= 19
type Extent = Int where 1 <= it <= 20

test "a part is a quarter of a quarter" {
  place = Place { x: 32, y: 64, level: 5 }
  for lane in 0..16 {
    expect part_of(place, lane) == place.quarter(lane / 4).quarter(lane % 4)
    expect lane_at(column_of(lane), row_of(lane)) == lane
  }
}

test "the masks of an area agree with its overlaps" (
  x: Edge,
  y: Edge,
  width: Extent,
  height: Extent,
) {
  area = Area { x, y, width, height }
  place = each(Place { x: 8, y: 0, level: 3 }, Place { x: 0, y: 0, level: 4 })
  for lane in 0..16 {
    part = part_of(place, lane).area()
    expect has(parts_meeting(place, area), lane) == (part.overlap(area) is not none)
    expect has(parts_inside(place, area), lane) == (part.overlap(area) == part)
    if place.level == tile_level {
      for cell in 0..4 {
        expect has(lanes_of(cells_inside(place, area), cell), lane)
          == area.has(part.x + cell % 2, part.y + cell / 2)
      }
    }
  }
}

test "a tile's parts and quarters have the bounds of their cells in the grid" (
  cells: Cells,
  width: Extent,
  height: Extent,
) {
  tile = Place { x: 0, y: 0, level: tile_level }
  in_grid = cells_inside(tile, Area { x: 0, y: 0, width, height })
  var joined = [nothing; 16]
  for lane in 0..16 {
    for cell in 0..4 {
      if not has(lanes_of(in_grid, cell), lane) { continue }
      is_missing = has(lanes_of(cells.missing, cell), lane)
      value: i32? = if is_missing { none } else { cells.values[cell][lane] }
      joined[lane] = joined[lane].join(Bounds.of_cell(value))
    }
  }

  parts = cells.padded(in_grid).parts()
  expect parts.quarters().whole() == join_all(joined)
  for lane in 0..16 {
    if joined[lane] == nothing { continue }
    expect parts.at(lane) == joined[lane]
    expect parts.quarters().at(lane) == join_all(joined.chunk(lane / 4, 4))
  }
}

fn join_all(squares: [Bounds]) -> Bounds {
  var joined = nothing
  for square in squares { joined = joined.join(square) }
  joined
}
