// Answers a question about a stack by walking all its trees together. Each level of a square is
// unpacked in the grids that have to be opened there, and then judged across the whole stack. The
// answers are packed on the way back up.
import cpu/simd512
import ../building { Packed }
import ../geometry { Area, Place, block_level }
import ../lanes { CellMask, Cells, Lane, Mask, Squares, has, part_of, tile_level }
import ../range { Limits, Range }
import ../records { Record, Square }
import ../sharing
import ../tree { Tree }
import ../window { Window }
import ./canvas { Canvas }
import ./outlook { Outlook }
import ./questions { Answers, Layer, Question }

type Walk {
  trees: [Frozen<Tree>],
  question: Question,
  limits: Limits,
  window: Area,
  canvas: Canvas,
}

// The same square in every grid. A layer that's open has one grid, and its `source` is among
// `records`. Closed grids that are alike and in a row share a layer, so that they cost little.
type Pile { layers: List<Layer>, records: List<Opened> }

// A grid's record, and the level of it that was last unpacked. The masks are for a tile's cells.
type Opened {
  position: Size,
  record: Record,
  squares: Squares,
  matching: CellMask = 0,
  missing: CellMask = 0,
}

inline fn Opened.square(self, lane: Lane) -> Square {
  @record.offsets().square(lane, @squares.at(lane))
}

const every_part: List<Lane> = List.filled_by(16, lane => lane)

// Returns each cell's answer, and how many squares were opened in all the trees together. The
// window has to be inside the grids. Outside it, an agreement's answers mean nothing, and any other
// question's are missing.
pub fn answer(
  trees: [Frozen<Tree>],
  question: Question,
  range: Range,
  window: Area,
) -> (Tree, Int) {
  require trees.size > 0

  // An agreement is only read inside the window, so it's spared the tiles along the window's edge.
  grid = trees[0].area
  canvas = Canvas {
    grid,
    window: Window.new(if question is :agreement(_) { grid } else { window }, grid),
  }

  walk = Walk { trees, question, limits: Limits.of(range), window, canvas }
  (root, opened) = walk.roots(tree.root_place(grid))
  (building.finish(grid, root), opened)
}

// A root has no neighbors, so it's repeated in every lane.
simd fn Walk.roots(self, place: Place) -> (Packed, Int) {
  simd512.enable()
  if @window.is_empty() { return (@canvas.flat(place, none), 0) }

  // Not even a missing value could match.
  if @question is :agreement(_) and @limits.low > @limits.high {
    return (@canvas.flat(place, none), 0)
  }

  var layers = List.filled_by(@trees.size, position => Layer {
    outlook: Outlook.of(Squares.repeating(@trees[position].root.bounds), @limits),
    source: position,
  })

  answers = @question.judge(edit layers, lanes.every_lane)
  if answers.unsettled == 0 { return (@canvas.flat(place, answers.at(0)), 0) }
  @open(@pile(layers, 0, place.level, position => (position, @trees[position].root)), place)
}

// Opens the square that's in one lane of some layers. `find` is given a layer's source, and returns
// the grid's position and its square.
inline fn Walk.pile(
  self,
  layers: [Layer],
  lane: Lane,
  level: Int,
  find: fn(Size) -> (Size, Square),
) -> Pile {
  var pile = Pile { layers: [], records: [] }
  pile.layers.reserve(layers.size)
  pile.records.reserve(layers.count(layer => has(layer.to_open, lane)))
  for layer in layers {
    outlook = layer.outlook.repeating(lane)
    if has(layer.to_open, lane) {
      (position, square) = find(layer.source)
      record = Record.open(@trees[position].bytes, square, level)
      pile.layers.push(Layer { outlook, to_open: lanes.every_lane, source: pile.records.size })
      pile.records.push(Opened { position, record, squares: record.quarters(level) })
    } else if edit pile.layers.last() is some(last)
        and last.to_open == 0
        and last.outlook == outlook {
      last.count += layer.count
    } else {
      pile.layers.push(Layer { outlook, count: layer.count })
    }
  }

  pile
}

simd fn Walk.pile_of_part(self, outer: Pile, lane: Lane, level: Int) -> Pile {
  simd512.enable()
  @pile(outer.layers, lane, level, source => {
    (outer.records[source].position, outer.records[source].square(lane))
  })
}

// Gives a new outlook to each layer that has anything to open. Any other's holds for its quarters.
inline fn Pile.look(edit self, outlook_of: fn(edit Opened, Mask) -> Outlook) {
  for edit layer in @layers {
    if layer.to_open != 0 {
      layer.outlook = outlook_of(edit @records[layer.source], layer.to_open)
    }
  }
}

inline fn Pile.lanes_to_open(self) -> Int { @layers.sum(layer => layer.to_open.count_ones()) }

fn Pile.bytes_to_open(self) -> Int {
  var total = 0
  for layer in @layers {
    lanes.each_lane(layer.to_open, lane => {
      square = @records[layer.source].square(lane)
      total += square.end - square.start
    })
  }

  total
}

// Packs the answers for an unsettled square, and returns how many squares were opened.
simd fn Walk.open(self, take pile: Pile, place: Place) -> (Packed, Int) {
  decreases place.level

  simd512.enable()
  limits = @limits
  meeting = lanes.parts_meeting(place, @window)
  pile.look((edit opened, _) => Outlook.of(opened.squares, limits))
  _ = @question.judge(edit pile.layers, lanes.any_of_quarter(meeting))
  var count = pile.records.size + pile.lanes_to_open() / 4

  pile.look((edit opened, quarters) => {
    opened.squares = opened.record.parts(place.level, opened.squares, quarters)
    Outlook.of(opened.squares, limits)
  })

  answers = @question.judge(edit pile.layers, meeting)
  if place.level == tile_level {
    cells = @cells(edit pile)
    return (@canvas.tile(place, cells), count + pile.lanes_to_open())
  }

  work = if place.level > block_level { pile.bytes_to_open() } else { 0 }
  found = sharing.map(every_part, work, lane => {
    part = part_of(place, lane)
    if not has(meeting, lane) { return (@canvas.flat(part, none), 0) }
    if not has(answers.unsettled, lane) { return (@canvas.flat(part, answers.at(lane)), 0) }
    @open(@pile_of_part(pile, lane, part.level), part)
  })

  var packed = List<Packed>()
  for (part, in_part) in take found {
    packed.push(part)
    count += in_part
  }

  (building.join(@canvas.grid, place, packed), count)
}

// Returns the answer for each cell of a tile whose parts have been judged. A closed part's cells
// come out as ones that its bounds allow, so whatever those settled stays settled.
inline fn Walk.cells(self, edit pile: Pile) -> Cells {
  limits = @limits
  for layer in pile.layers {
    if layer.to_open == 0 { continue }
    edit opened = pile.records[layer.source]
    cells = opened.record.cells(opened.squares, layer.to_open)
    (opened.matching, opened.missing) = (cells.passing(value => limits.has(value)), cells.missing)
  }

  var found = Cells { values: [[0; 16]; 4], missing: 0 }
  for cell in 0..4 {
    pile.look((edit opened, _) => {
      Outlook.of_cells(lanes.lanes_of(opened.matching, cell), lanes.lanes_of(opened.missing, cell))
    })

    answers = @question.answers(pile.layers)
    found.values[cell] = answers.values
    found.missing |= u64(answers.missing) << (16 * cell)
  }

  found
}
