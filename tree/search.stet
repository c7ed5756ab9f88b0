// Finds and counts the cells in a range. A walk down to the blocks lists those that are unsettled,
// and then each of them is searched by itself, on several threads if there are enough.
import cpu/simd512
import ./geometry { Area, Place, block_level }
import ./lanes { CellMask, Lane, Mask, Squares, each_lane, has, part_of, tile_level }
import ./marks { Corner, Marks, TileMarks }
import ./range { Limits, Range, judge }
import ./records { Record, Square }
import ./region { Piece, Region }
import ./sharing
import ./tree { Tree }
import ./window { Window }

type Search { bytes: [u8], window: Window, limits: Limits }

// What's left of a search above the blocks, in the tree's order.
type Step = matching(Area) | unsettled(Square, Place)

type Plan { steps: List<Step> = [], work: Int = 0, opened: Int = 0 }

// Returns the cells in a range, and how many squares were opened. The window has to be inside the
// grid.
pub fn find(source: Tree, range: Range, window: Area) -> (Region, Int) {
  search = Search.new(source, range, window)
  plan = search.plan(source, range)
  found = sharing.map(plan.steps, plan.work, step => match step {
    :matching(area) => (Piece.area(area), 0)
    :unsettled(square, place) => {
      var marks = Marks.new(search.window.cut(place))
      opened = search.mark(square, place, edit marks)
      (Piece.block(marks), opened)
    }
  })

  var pieces = List<Piece>(), opened = plan.opened
  for (piece, in_piece) in take found {
    pieces.push(piece)
    opened += in_piece
  }

  (Region.of(pieces), opened)
}

// Returns how many cells `find` would, and how many squares were opened.
pub fn count(source: Tree, range: Range, window: Area) -> (Int, Int) {
  search = Search.new(source, range, window)
  plan = search.plan(source, range)
  counts = sharing.map(plan.steps, plan.work, step => match step {
    :matching(area) => (area.size(), 0)
    :unsettled(square, place) => search.count(square, place)
  })

  (counts.sum(((matches, _)) => matches), plan.opened + counts.sum(((_, opened)) => opened))
}

fn Search.new(source: Tree, range: Range, window: Area) -> Search {
  Search { bytes: source.bytes, window: Window.new(window, source.area), limits: Limits.of(range) }
}

fn Search.plan(self, source: Tree, range: Range) -> Plan {
  // If the root's bounds settle it, the answer is right for every cell that the grid could hold.
  claim every cell: i32? {
    bounds = source.root.bounds
    if bounds.allows(cell) and judge(bounds, range) is not :unsettled {
      is_listed = range.matches(cell) and not @window.area.is_empty()
      result.steps == if is_listed { [Step.matching(@window.area)] } else { [] }
    }
  }

  var plan = Plan {}
  if @window.area.is_empty() { return plan }

  match judge(source.root.bounds, range) {
    :none_match => {}
    :all_match => plan.steps.push(:matching(@window.area))
    :unsettled => @extend_plan(edit plan, source.root, tree.root_place(source.area))
  }

  plan
}

simd fn Search.extend_plan(self, edit plan: Plan, square: Square, place: Place) {
  decreases place.level

  simd512.enable()
  if place.level <= block_level {
    plan.steps.push(:unsettled(square, place))
    plan.work += square.end - square.start
    return
  }

  opened = @open(square, place.level, lanes.parts_meeting(place, @window.area))
  plan.opened += opened.count
  each_lane(opened.listed(), lane => {
    if has(opened.unsettled, lane) {
      @extend_plan(edit plan, opened.square(lane), part_of(place, lane))
    } else {
      plan.steps.push(:matching(@window.cut(opened.matching_place(place, lane))))
    }
  })
}

// A record whose unsettled quarters have been opened. The masks have only what meets the window,
// and `count` is how many squares were opened.
type Opened {
  record: Record,
  parts: Squares,
  matching_quarters: Mask,
  matching: Mask,
  unsettled: Mask,
  count: Int,
}

inline fn Search.open(self, square: Square, level: Int, meeting: Mask) -> Opened {
  // Each mask has just the squares that the rule for one square puts there.
  claim every lane in 0..16 {
    verdict = judge(result.parts.at(lane), @limits.range())
    has(result.matching, lane) == (has(meeting, lane) and verdict is :all_match)
      and has(result.unsettled, lane) == (has(meeting, lane) and verdict is :unsettled)
  }

  claim every lane in 0..16 {
    verdict = judge(result.record.quarters(level).at(lane), @limits.range())
    has(result.matching_quarters, lane)
      == (has(lanes.any_of_quarter(meeting), lane) and verdict is :all_match)
  }

  // A closed quarter stands in for its parts, and yet the masks are those of the parts as written.
  claim result.record.is_opened_from(@bytes, square, level)
  claim every written: Squares, lane: Lane {
    if result.record.has_parts(level, written) and has(meeting, lane) {
      judge(result.parts.at(lane), @limits.range()) == judge(written.at(lane), @limits.range())
    }
  } by {
    if result.record.has_parts(level, written) { records.part_follows_quarter(written, lane) }
  }

  limits = @limits
  record = Record.open(@bytes, square, level)
  quarters = record.quarters(level)
  near = lanes.any_of_quarter(meeting)
  open_quarters = quarters.passing(bounds => limits.is_unsettled(bounds)) & near
  parts = record.parts(level, quarters, open_quarters)
  unsettled = parts.passing(bounds => limits.is_unsettled(bounds)) & meeting
  Opened {
    record,
    parts,
    matching_quarters: quarters.passing(bounds => limits.could_match(bounds))
      & ~open_quarters
      & near,
    matching: parts.passing(bounds => limits.could_match(bounds)) & ~unsettled & meeting,
    unsettled,
    count: 1 + open_quarters.count_ones() / 4,
  }
}

inline fn Opened.square(self, lane: Lane) -> Square {
  @record.offsets().square(lane, @parts.at(lane))
}

// Returns the unsettled parts that are tiles inside the window and have no gaps, as most are. The
// code for them is inlined, and has nothing in it for gaps or edges.
inline fn Opened.plain_tiles(self, place: Place, inside: Mask) -> Mask {
  if place.level == tile_level + 2 { @unsettled & inside & ~@parts.gaps } else { 0 }
}

// Returns the unsettled parts, and the first lane of each of the largest squares that all match.
inline fn Opened.listed(self) -> Mask {
  lanes.first_lanes_of(@matching_quarters, @matching) | @unsettled
}

inline fn Opened.matching_place(self, place: Place, lane: Lane) -> Place {
  lanes.largest_at(place, @matching_quarters, lane)
}

// Returns what matches in an unsettled tile, and how many squares were opened.
inline fn Search.tile(self, square: Square, wanted: CellMask) -> (TileMarks, Int) {
  opened = @open(square, tile_level, lanes.any_of_part(wanted))
  limits = @limits
  cells = opened.record.cells(opened.parts, opened.unsettled).passing(value => limits.has(value))
  marks = TileMarks {
    quarters: opened.matching_quarters,
    parts: opened.matching,
    cells: cells & wanted,
  }

  (marks, opened.count + opened.unsettled.count_ones())
}

// Marks what matches in an unsettled square of a block, and returns how many squares were opened.
simd fn Search.mark(self, square: Square, place: Place, edit marks: Marks) -> Int {
  decreases place.level

  simd512.enable()
  if place.level == tile_level {
    (found, count) = @tile(square, @window.cells_of(place))
    marks.add_tile(Corner.of(place), found)
    return count
  }

  (meeting, inside) = @window.parts_of(place)
  opened = @open(square, place.level, meeting)
  var count = opened.count
  plain_tiles = opened.plain_tiles(place, inside)
  offsets = opened.record.offsets()
  each_lane(opened.listed(), lane => {
    if has(plain_tiles, lane) {
      (found, in_tile) = @tile(offsets.plain_tile(lane, opened.parts), lanes.every_cell)
      marks.add_tile(Corner.of_part(place, lane), found)
      count += in_tile
    } else if has(opened.unsettled, lane) {
      count += @mark(opened.square(lane), part_of(place, lane), edit marks)
    } else {
      marks.add(opened.matching_place(place, lane))
    }
  })

  count
}

// Returns how many cells match in an unsettled square, and how many squares were opened.
simd fn Search.count(self, square: Square, place: Place) -> (Int, Int) {
  decreases place.level

  simd512.enable()
  if place.level == tile_level {
    (found, count) = @tile(square, @window.cells_of(place))
    return (found.cells.count_ones(), count)
  }

  (meeting, inside) = @window.parts_of(place)
  opened = @open(square, place.level, meeting)
  var matches = (opened.matching & inside).count_ones() << (2 * (place.level - 2))
  var count = opened.count
  each_lane(opened.matching & ~inside, lane => {
    matches += @window.cut(part_of(place, lane)).size()
  })

  plain_tiles = opened.plain_tiles(place, inside)
  offsets = opened.record.offsets()
  each_lane(plain_tiles, lane => {
    (found, in_tile) = @tile(offsets.plain_tile(lane, opened.parts), lanes.every_cell)
    matches += found.cells.count_ones()
    count += in_tile
  })

  each_lane(opened.unsettled & ~plain_tiles, lane => {
    (in_part, opened_in_part) = @count(opened.square(lane), part_of(place, lane))
    matches += in_part
    count += opened_in_part
  })

  (matches, count)
}
