test "a grid is covered by the smallest square that will do" {
  sizes = [(0, 0), (1, 1), (2, 1), (1, 3), (4, 4), (1440, 721), (1, 1 << 31)]
  expect sizes.map(((width, height)) => Place.covering(width, height).level)
    == [0, 0, 1, 2, 2, 11, 31]
}

test "quarters go in reading order" {
  place = Place { x: 8, y: 16, level: 3 }
  expect place.quarter(1).area() == Area { x: 12, y: 16, width: 4, height: 4 }
  expect place.quarter(2).area() == Area { x: 8, y: 20, width: 4, height: 4 }
}

test "areas that only touch don't overlap" {
  area = Area { x: 0, y: 0, width: 4, height: 3 }
  expect area.overlap(Area { ..area, x: 4 }) is none
  expect area.overlap(Area { ..area, x: 3, y: 1 }) == Area { x: 3, y: 1, width: 1, height: 2 }
}
