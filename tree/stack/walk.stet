// Answers a question about a stack by walking all its trees together. Each level of a square is
// unpacked in the grids that have to be opened there, and then judged across the whole stack. The
// answers are packed on the way back up.
import cpu/simd512
import ../building { Packed }
import ../geometry { Area, Place, block_level }
import ../lanes { CellMask, Cells, Lane, Mask, Squares, has, part_of, tile_level }
import ../measured { Measured }
import ../range { Limits, Range }
import ../records { Record, Square }
import ../sharing
import ../tree { Tree }
import ./canvas { Canvas, Edge }
import ./outlook { Outlook }
import ./questions { Answers, Layer, Question }

type Walk { trees: [Frozen<Tree>], question: Question, limits: Limits, canvas: Canvas }

// The same square in every grid. A layer that's open has one grid, and its `source` is among
// `records`. Closed grids that are alike and in a row share a layer, so that they cost little.
type Pile { layers: List<Layer>, records: List<Unpacked> }

// A grid's record, and the level of it that was last unpacked. The masks are for a tile's cells.
type Unpacked {
  position: Size,
  record: Record,
  squares: Squares,
  matching: CellMask = 0,
  missing: CellMask = 0,
}

inline fn Unpacked.square(self, lane: Lane) -> Square {
  @record.offsets().square(lane, @squares.at(lane))
}

const every_part: List<Lane> = List.filled_by(16, lane => lane)

// Returns each cell's answer, and counts the squares that are opened in all the trees together. The
// window has to be inside the grids.
pub fn answer(
  trees: [Frozen<Tree>],
  question: Question,
  range: Range,
  window: Area,
  edge: Edge,
) -> Measured<Tree> {
  require trees.size > 0

  grid = trees[0].area
  walk = Walk { trees, question, limits: Limits.of(range), canvas: Canvas { grid, window, edge } }
  Measured { answer: root, squares_opened } = walk.roots(tree.root_place(grid))
  Measured { answer: building.finish(grid, root), squares_opened }
}

// A root has no neighbors, so it's repeated in every lane.
simd fn Walk.roots(self, place: Place) -> Measured<Packed> {
  simd512.enable()
  if @canvas.window.is_empty() { return @settled(place, none) }

  var layers = List.filled_by(@trees.size, position => Layer {
    outlook: Outlook.of(Squares.repeating(@trees[position].root.bounds), @limits),
    source: position,
  })

  answers = @question.judge(edit layers, lanes.every_lane)
  if answers.unsettled == 0 { return @settled(place, answers.at(0)) }
  @open(@pile(layers, 0, place.level, position => (position, @trees[position].root)), place)
}

// Packs a square that has the same answer all over, and is opened in no grid.
inline fn Walk.settled(self, place: Place, value: i32?) -> Measured<Packed> {
  Measured { answer: @canvas.flat(place, value) }
}

// Opens the square that's in one lane of some layers. `find` is given a layer's source, and returns
// the grid's position and its square.
inline fn Walk.pile(
  self,
  layers: [Layer],
  lane: Lane,
  level: Int,
  find: fn(Size) -> (Size, Square),
) -> Pile {
  var pile = Pile { layers: [], records: [] }
  pile.layers.reserve(layers.size)
  pile.records.reserve(layers.count(layer => has(layer.to_open, lane)))
  for layer in layers {
    outlook = layer.outlook.repeating(lane)
    if has(layer.to_open, lane) {
      (position, square) = find(layer.source)
      record = Record.open(@trees[position].bytes, square, level)
      pile.layers.push(Layer { outlook, to_open: lanes.every_lane, source: pile.records.size })
      pile.records.push(Unpacked { position, record, squares: record.quarters(level) })
    } else if edit pile.layers.last() is some(last)
        and last.to_open == 0
        and last.outlook == outlook {
      last.count += layer.count
    } else {
      pile.layers.push(Layer { outlook, count: layer.count })
    }
  }

  pile
}

simd fn Walk.pile_of_part(self, outer: Pile, lane: Lane, level: Int) -> Pile {
  simd512.enable()
  @pile(outer.layers, lane, level, source => {
    (outer.records[source].position, outer.records[source].square(lane))
  })
}

// Gives a new outlook to each layer that has anything to open. Any other's holds for its quarters.
inline fn Pile.look(edit self, outlook_of: fn(edit Unpacked, Mask) -> Outlook) {
  for edit layer in @layers {
    if layer.to_open != 0 {
      layer.outlook = outlook_of(edit @records[layer.source], layer.to_open)
    }
  }
}

inline fn Pile.lanes_to_open(self) -> Int { @layers.sum(layer => layer.to_open.count_ones()) }

fn Pile.bytes_to_open(self) -> Int {
  var total = 0
  for layer in @layers {
    lanes.each_lane(layer.to_open, lane => {
      square = @records[layer.source].square(lane)
      total += square.end - square.start
    })
  }

  total
}

// Packs the answers for an unsettled square.
simd fn Walk.open(self, take pile: Pile, place: Place) -> Measured<Packed> {
  decreases place.level

  simd512.enable()
  limits = @limits
  meeting = lanes.parts_meeting(place, @canvas.window)
  pile.look((edit unpacked, _) => Outlook.of(unpacked.squares, limits))
  _ = @question.judge(edit pile.layers, lanes.any_of_quarter(meeting))
  var squares_opened = pile.records.size + pile.lanes_to_open() / 4

  pile.look((edit unpacked, quarters) => {
    unpacked.squares = unpacked.record.parts(place.level, unpacked.squares, quarters)
    Outlook.of(unpacked.squares, limits)
  })

  answers = @question.judge(edit pile.layers, meeting)
  if place.level == tile_level {
    cells = @cells(edit pile)
    squares_opened += pile.lanes_to_open()
    return Measured { answer: @canvas.tile(place, cells), squares_opened }
  }

  work = if place.level > block_level { pile.bytes_to_open() } else { 0 }
  found = sharing.map(every_part, work, lane => {
    part = part_of(place, lane)
    if not has(meeting, lane) { return @settled(part, none) }
    if not has(answers.unsettled, lane) { return @settled(part, answers.at(lane)) }
    @open(@pile_of_part(pile, lane, part.level), part)
  })

  var packed = List<Packed>()
  for part in take found {
    squares_opened += part.squares_opened
    packed.push(take part.answer)
  }

  Measured { answer: building.join(@canvas.grid, place, packed), squares_opened }
}

// Returns the answer for each cell of a tile whose parts have been judged. A closed part's cells
// come out as ones that its bounds allow, so whatever those settled stays settled.
inline fn Walk.cells(self, edit pile: Pile) -> Cells {
  limits = @limits
  for layer in pile.layers {
    if layer.to_open == 0 { continue }
    edit unpacked = pile.records[layer.source]
    cells = unpacked.record.cells(unpacked.squares, layer.to_open)
    unpacked.matching = cells.passing(value => limits.has(value))
    unpacked.missing = cells.missing
  }

  var found = Cells { values: [[0; 16]; 4], missing: 0 }
  for cell in 0..4 {
    pile.look((edit unpacked, _) => {
      matching = lanes.lanes_of(unpacked.matching, cell)
      Outlook.of_cells(matching, lanes.lanes_of(unpacked.missing, cell))
    })

    answers = @question.answers(pile.layers)
    found.values[cell] = answers.values
    found.missing |= u64(answers.missing) << (16 * cell)
  }

  found
}
