// Finds and counts the cells in a range. A walk down to the blocks lists those that are unsettled,
// and then each of them is searched by itself, on several threads if there are enough.
import cpu/simd512
import ./geometry { Area, Place, block_level }
import ./lanes { CellMask, Lane, Mask, Squares, each_lane, has, part_of, tile_level }
import ./marks { Corner, Marks, TileMarks }
import ./measured { Measured }
import ./range { Limits, Range, judge }
import ./records { Record, Square }
import ./region { Piece, Region }
import ./sharing
import ./tree { Tree }
import ./window { Window }

type Search { bytes: [u8], window: Window, limits: Limits }

// What's left of a search above the blocks, in the tree's order.
type Step = matching(Area) | unsettled(Square, Place)

type Plan { steps: List<Step> = [], work: Int = 0, squares_opened: Int = 0 }

// Returns the cells in a range. The window has to be inside the grid.
pub fn find(source: Tree, range: Range, window: Area) -> Measured<Region> {
  search = Search.new(source, range, window)
  plan = search.plan(source, range)
  found = sharing.map(plan.steps, plan.work, step => match step {
    :matching(area) => Measured { answer: Piece.area(area) }
    :unsettled(square, place) => {
      var marks = Marks.new(search.window.cut(place))
      squares_opened = search.mark(square, place, edit marks)
      Measured { answer: Piece.block(marks), squares_opened }
    }
  })

  var pieces = List<Piece>(), squares_opened = plan.squares_opened
  for piece in take found {
    squares_opened += piece.squares_opened
    pieces.push(take piece.answer)
  }

  Measured { answer: Region.of(pieces), squares_opened }
}

// Returns how many cells `find` would.
pub fn count(source: Tree, range: Range, window: Area) -> Measured<Int> {
  search = Search.new(source, range, window)
  plan = search.plan(source, range)
  counts = sharing.map(plan.steps, plan.work, step => match step {
    :matching(area) => Measured { answer: area.size() }
    :unsettled(square, place) => search.count(square, place)
  })

  Measured {
    answer: counts.sum(matches => matches.answer),
    squares_opened: plan.squares_opened + counts.sum(matches => matches.squares_opened),
  }
}

fn Search.new(source: Tree, range: Range, window: Area) -> Search {
  Search { bytes: source.bytes, window: Window.new(window, source.area), limits: Limits.of(range) }
}

fn Search.plan(self, source: Tree, range: Range) -> Plan {
  // If the root's bounds settle it, the answer is right for every cell that the grid could hold.
  claim every cell: i32? {
    bounds = source.root.bounds
    if bounds.allows(cell) and judge(bounds, range) is not :unsettled {
      is_listed = range.matches(cell) and not @window.area.is_empty()
      result.steps == if is_listed { [Step.matching(@window.area)] } else { [] }
    }
  }

  var plan = Plan {}
  if @window.area.is_empty() { return plan }

  match judge(source.root.bounds, range) {
    :none_match => {}
    :all_match => plan.steps.push(:matching(@window.area))
    :unsettled => @extend_plan(edit plan, source.root, tree.root_place(source.area))
  }

  plan
}

simd fn Search.extend_plan(self, edit plan: Plan, square: Square, place: Place) {
  decreases place.level

  simd512.enable()
  if place.level <= block_level {
    plan.steps.push(:unsettled(square, place))
    plan.work += square.end - square.start
    return
  }

  judged = @open(square, place.level, lanes.parts_meeting(place, @window.area))
  plan.squares_opened += judged.squares_opened
  each_lane(judged.listed(), lane => {
    if has(judged.unsettled, lane) {
      @extend_plan(edit plan, judged.square(lane), part_of(place, lane))
    } else {
      plan.steps.push(:matching(@window.cut(judged.matching_place(place, lane))))
    }
  })
}

// A record whose unsettled quarters have been opened, and whose parts have then been judged. The
// masks have only what meets the window.
type Judged {
  record: Record,
  parts: Squares,
  matching_quarters: Mask,
  matching: Mask,
  unsettled: Mask,
  squares_opened: Int,
}

inline fn Search.open(self, square: Square, level: Int, meeting: Mask) -> Judged {
  // Each mask has just the squares that the rule for one square puts there.
  claim every lane in 0..16 {
    verdict = judge(result.parts.at(lane), @limits.range())
    has(result.matching, lane) == (has(meeting, lane) and verdict is :all_match)
      and has(result.unsettled, lane) == (has(meeting, lane) and verdict is :unsettled)
  }

  claim every lane in 0..16 {
    verdict = judge(result.record.quarters(level).at(lane), @limits.range())
    has(result.matching_quarters, lane)
      == (has(lanes.any_of_quarter(meeting), lane) and verdict is :all_match)
  }

  // A closed quarter stands in for its parts, and yet the masks are those of the parts as written.
  claim result.record.is_opened_from(@bytes, square, level)
  claim every written: Squares, lane: Lane {
    if result.record.has_parts(level, written) and has(meeting, lane) {
      judge(result.parts.at(lane), @limits.range()) == judge(written.at(lane), @limits.range())
    }
  } by {
    if result.record.has_parts(level, written) { records.part_follows_quarter(written, lane) }
  }

  limits = @limits
  record = Record.open(@bytes, square, level)
  quarters = record.quarters(level)
  near = lanes.any_of_quarter(meeting)
  open_quarters = quarters.passing(bounds => limits.is_unsettled(bounds)) & near
  parts = record.parts(level, quarters, open_quarters)
  unsettled = parts.passing(bounds => limits.is_unsettled(bounds)) & meeting
  Judged {
    record,
    parts,
    matching_quarters: quarters.passing(bounds => limits.could_match(bounds))
      & ~open_quarters
      & near,
    matching: parts.passing(bounds => limits.could_match(bounds)) & ~unsettled & meeting,
    unsettled,
    squares_opened: 1 + open_quarters.count_ones() / 4,
  }
}

inline fn Judged.square(self, lane: Lane) -> Square {
  @record.offsets().square(lane, @parts.at(lane))
}

// Returns the unsettled parts, and the first lane of each of the largest squares that all match.
inline fn Judged.listed(self) -> Mask {
  lanes.first_lanes_of(@matching_quarters, @matching) | @unsettled
}

inline fn Judged.matching_place(self, place: Place, lane: Lane) -> Place {
  lanes.largest_at(place, @matching_quarters, lane)
}

// Returns what matches in an unsettled tile.
inline fn Search.tile(self, square: Square, wanted: CellMask) -> Measured<TileMarks> {
  judged = @open(square, tile_level, lanes.any_of_part(wanted))
  limits = @limits
  cells = judged.record.cells(judged.parts, judged.unsettled).passing(value => limits.has(value))
  marks = TileMarks {
    quarters: judged.matching_quarters,
    parts: judged.matching,
    cells: cells & wanted,
  }

  Measured { answer: marks, squares_opened: judged.squares_opened + judged.unsettled.count_ones() }
}

// Marks what matches in an unsettled square of a block, and returns how many squares were opened.
simd fn Search.mark(self, square: Square, place: Place, edit marks: Marks) -> Int {
  decreases place.level

  simd512.enable()
  if place.level == tile_level {
    tile = @tile(square, @window.cells_of(place))
    marks.add_tile(Corner.of(place), tile.answer)
    return tile.squares_opened
  }

  (meeting, inside) = @window.parts_of(place)
  judged = @open(square, place.level, meeting)
  var squares_opened = judged.squares_opened
  plain_tiles = judged.parts.plain_tiles(place, inside) & judged.unsettled
  offsets = judged.record.offsets()
  each_lane(judged.listed(), lane => {
    if has(plain_tiles, lane) {
      tile = @tile(Square.plain_tile(judged.parts, lane, offsets.at(lane)), lanes.every_cell)
      marks.add_tile(Corner.of_part(place, lane), tile.answer)
      squares_opened += tile.squares_opened
    } else if has(judged.unsettled, lane) {
      squares_opened += @mark(judged.square(lane), part_of(place, lane), edit marks)
    } else {
      marks.add(judged.matching_place(place, lane))
    }
  })

  squares_opened
}

// Returns how many cells match in an unsettled square.
simd fn Search.count(self, square: Square, place: Place) -> Measured<Int> {
  decreases place.level

  simd512.enable()
  if place.level == tile_level {
    tile = @tile(square, @window.cells_of(place))
    return Measured { answer: tile.answer.cells.count_ones(), squares_opened: tile.squares_opened }
  }

  (meeting, inside) = @window.parts_of(place)
  judged = @open(square, place.level, meeting)
  var matches = (judged.matching & inside).count_ones() << (2 * (place.level - 2))
  var squares_opened = judged.squares_opened
  each_lane(judged.matching & ~inside, lane => {
    matches += @window.cut(part_of(place, lane)).size()
  })

  plain_tiles = judged.parts.plain_tiles(place, inside) & judged.unsettled
  offsets = judged.record.offsets()
  each_lane(plain_tiles, lane => {
    tile = @tile(Square.plain_tile(judged.parts, lane, offsets.at(lane)), lanes.every_cell)
    matches += tile.answer.cells.count_ones()
    squares_opened += tile.squares_opened
  })

  each_lane(judged.unsettled & ~plain_tiles, lane => {
    part = @count(judged.square(lane), part_of(place, lane))
    matches += part.answer
    squares_opened += part.squares_opened
  })

  Measured { answer: matches, squares_opened }
}
