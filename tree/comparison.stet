// Compares two runs by walking both trees together. As in a search, a walk down to the blocks lists
// those that are unsettled, and then each of them is compared by itself.
import masks
import cpu/simd512
import ./change {
  Change, are_apart, change_of, must_open, must_open_without_gaps, settled_change, values_differ,
}
import ./geometry { Area, Place, block_level }
import ./lanes {
  CellMask, Cells, Lane, Mask, Squares, each_lane, has, has_cell, part_of, tile_level,
}
import ./marks { Corner, Marks, TileMarks }
import ./measured { Measured }
import ./records { Offsets, Record, Square }
import ./region { Piece, Region }
import ./sharing
import ./tree { Tree }
import ./window { Window }

pub data Comparison {
  // The cells that have a value in both runs, where those are more than the tolerance apart.
  differing: Region,

  // The cells that have a value in the first run, and are missing in the second.
  lost: Region,

  // The cells that are missing in the first run, and have a value in the second.
  gained: Region,
}

// Whether no cell differs, was lost or was gained.
pub fn Comparison.is_empty(self) -> Bool {
  @differing.is_empty() and @lost.is_empty() and @gained.is_empty()
}

type Walk { before: [u8], after: [u8], tolerance: u32, window: Window }

// The same square in both runs, of which at least one has to be opened. The other may have just the
// bounds of a larger square that was left closed, since those hold for its parts too.
data Pair { before: Square, after: Square, opens_before: Bool, opens_after: Bool }

// What's left of a comparison above the blocks, in the tree's order.
type Step = settled(Change, Area) | unsettled(Pair, Place)

type Plan { steps: List<Step> = [], work: Int = 0, squares_opened: Int = 0 }

type Changes { differing: Marks, lost: Marks, gained: Marks, squares_opened: Int = 0 }

inline fn Changes.add(edit self, change: Change, square: Place) {
  match change {
    :differing => @differing.add(square)
    :lost => @lost.add(square)
    :gained => @gained.add(square)
    :unchanged => {}
  }
}

type Outcome = settled(Change, Area) | block(Changes)

// The window has to be inside the grids. A square counts as opened once for each tree that opens
// it.
pub fn compare(before: Tree, after: Tree, tolerance: u32, window: Area) -> Measured<Comparison> {
  require before.area == after.area

  walk = Walk {
    before: before.bytes,
    after: after.bytes,
    tolerance,
    window: Window.new(window, before.area),
  }

  plan = walk.plan(before.root, after.root, before.area)
  outcomes = sharing.map(plan.steps, plan.work, step => match step {
    :settled(change, area) => Outcome.settled(change, area)
    :unsettled(pair, place) => {
      empty = Marks.new(walk.window.cut(place))
      var changes = Changes { differing: empty, lost: empty, gained: empty }
      walk.mark(pair, place, edit changes)
      Outcome.block(changes)
    }
  })

  var differing = List<Piece>(), lost = List<Piece>(), gained = List<Piece>()
  var squares_opened = plan.squares_opened
  for outcome in take outcomes {
    match take outcome {
      :settled(:differing, area) => differing.push(:area(area))
      :settled(:lost, area) => lost.push(:area(area))
      :settled(:gained, area) => gained.push(:area(area))
      :settled(:unchanged, _) => {}
      :block(changes) => {
        squares_opened += changes.squares_opened
        if changes.differing.size > 0 { differing.push(:block(changes.differing)) }
        if changes.lost.size > 0 { lost.push(:block(changes.lost)) }
        if changes.gained.size > 0 { gained.push(:block(changes.gained)) }
      }
    }
  }

  found = Comparison {
    differing: Region.of(differing),
    lost: Region.of(lost),
    gained: Region.of(gained),
  }

  Measured { answer: found, squares_opened }
}

fn Walk.plan(self, before: Square, after: Square, grid: Area) -> Plan {
  // If the roots' bounds settle it, the window is listed under the change of every pair of cells
  // that the two runs could hold.
  claim every a: i32?, b: i32? {
    (first, second) = (before.bounds, after.bounds)
    is_settled = not (must_open(first, second, @tolerance) or must_open(second, first, @tolerance))
    if is_settled and first.allows(a) and second.allows(b) and not @window.area.is_empty() {
      result.steps == [Step.settled(change_of(a, b, @tolerance), @window.area)]
    }
  }

  var plan = Plan {}
  if @window.area.is_empty() { return plan }

  pair = Pair {
    before,
    after,
    opens_before: must_open(before.bounds, after.bounds, @tolerance),
    opens_after: must_open(after.bounds, before.bounds, @tolerance),
  }

  if not pair.opens_before and not pair.opens_after {
    plan.steps.push(:settled(settled_change(before.bounds, after.bounds, @tolerance), @window.area))
  } else if not (@window.area == grid and before.bounds == after.bounds and @has_same_bytes(pair)) {
    @extend_plan(edit plan, pair, tree.root_place(grid))
  }

  plan
}

// Two runs are often the same in most places, which bounds alone can't show. With the same bounds,
// the same bytes mean the same cells. They're compared only if the window has the whole square, so
// that a small window stays cheap.
inline fn Walk.has_same_bytes(self, pair: Pair) -> Bool {
  claim if pair.after.start <= pair.after.end <= @after.size
      and pair.before.start <= pair.before.end <= @before.size {
    result
      == (@before[pair.before.start..pair.before.end] == @after[pair.after.start..pair.after.end])
  }

  Pair { before, after, .. } = pair
  before.end - before.start == after.end - after.start
    and @before[before.start..before.end] == @after[after.start..after.end]
}

// Does the same for two tiles, nearly always without a branch that depends on them. A tile's own
// bytes say where it ends, so the two can't differ only in their sizes.
inline fn Walk.has_same_tile(self, tiles: Pair, size: Int) -> Bool {
  claim if size >= 0 and tiles.before.start + size <= @before.size {
    start = tiles.before.start
    result == @after[tiles.after.start..].starts_with(@before[start..start + size])
  }

  (before_start, after_start) = (tiles.before.start, tiles.after.start)
  before = @before[before_start..before_start + 64]
  after = @after[after_start..after_start + 64]
  shared = masks.first_set_bit(masks.bitmask_x64(i => before[i] != after[i]))
  shared >= min(size, 64)
    and @after[after_start..].starts_with(@before[before_start..before_start + size])
}

simd fn Walk.extend_plan(self, edit plan: Plan, pair: Pair, place: Place) {
  decreases place.level

  simd512.enable()
  if place.level <= block_level {
    plan.steps.push(:unsettled(pair, place))
    plan.work += (pair.before.end - pair.before.start) + (pair.after.end - pair.after.start)
    return
  }

  judged = @open(pair, place.level, lanes.parts_meeting(place, @window.area))
  plan.squares_opened += judged.squares_opened
  twins = @possible_twins(judged, place)
  each_lane(judged.listed(), lane => {
    if has(judged.parts.unsettled(), lane) {
      inner = judged.pair(lane)
      if has(twins, lane) and @has_same_bytes(inner) { return }
      @extend_plan(edit plan, inner, part_of(place, lane))
    } else {
      plan.steps.push(:settled(judged.change(lane), @window.cut(judged.changed_place(place, lane))))
    }
  })
}

// What the bounds say about one level of a record: which squares have to be opened in each run, and
// how the others changed. The masks have only what meets the window.
data Verdicts { opens_before: Mask, opens_after: Mask, differing: Mask, lost: Mask, gained: Mask }

inline fn Verdicts.unsettled(self) -> Mask { @opens_before | @opens_after }

inline fn Verdicts.changed(self) -> Mask { @differing | @lost | @gained }

inline fn Verdicts.squares_to_open(self) -> Int {
  @opens_before.count_ones() + @opens_after.count_ones()
}

// Whether a lane is listed under this change and no other. An unchanged one isn't listed.
spec fn Verdicts.lists(self, lane: Lane, change: Change) -> Bool {
  has(@differing, lane) == (change is :differing)
    and has(@lost, lane) == (change is :lost)
    and has(@gained, lane) == (change is :gained)
}

inline fn Walk.judge(self, before: Squares, after: Squares, meeting: Mask) -> Verdicts {
  // A square is opened just when the rule for one square says so.
  claim every lane in 0..16 {
    (a, b, meets) = (before.at(lane), after.at(lane), has(meeting, lane))
    if a.is_possible() and b.is_possible() {
      has(result.opens_before, lane) == (meets and must_open(a, b, @tolerance))
        and has(result.opens_after, lane) == (meets and must_open(b, a, @tolerance))
    }
  }

  // One that's left closed is listed under the change of every pair of cells that it could hold.
  claim every lane in 0..16, a: i32?, b: i32? {
    is_settled = has(meeting, lane) and not has(result.unsettled(), lane)
    if is_settled and before.at(lane).allows(a) and after.at(lane).allows(b) {
      result.lists(lane, change_of(a, b, @tolerance))
    }
  }

  // No other is listed.
  claim result.changed() & (result.unsettled() | ~meeting) == 0

  tolerance = @tolerance
  gaps = before.gaps | after.gaps
  (opens_before, opens_after) = if gaps == 0 {
    (
      lanes.mask_of(lane => must_open_without_gaps(before.at(lane), after.at(lane), tolerance)),
      lanes.mask_of(lane => must_open_without_gaps(after.at(lane), before.at(lane), tolerance)),
    )
  } else {
    (
      lanes.mask_of(lane => must_open(before.at(lane), after.at(lane), tolerance)),
      lanes.mask_of(lane => must_open(after.at(lane), before.at(lane), tolerance)),
    )
  }

  // A square with gaps that's left closed has no values at all.
  settled = meeting & ~(opens_before | opens_after)
  apart = lanes.mask_of(lane => are_apart(before.at(lane), after.at(lane), tolerance))
  Verdicts {
    opens_before: opens_before & meeting,
    opens_after: opens_after & meeting,
    differing: settled & apart & ~gaps,
    lost: settled & after.gaps & ~before.gaps,
    gained: settled & before.gaps & ~after.gaps,
  }
}

// Two records whose unsettled quarters have been opened, and whose parts have then been judged.
type Judged {
  before: Record,
  after: Record,
  before_parts: Squares,
  after_parts: Squares,
  quarters: Verdicts,
  parts: Verdicts,
  squares_opened: Int,
}

inline fn Walk.open(self, pair: Pair, level: Int, meeting: Mask) -> Judged {
  before = Record.open_if(pair.opens_before, @before, pair.before, level)
  after = Record.open_if(pair.opens_after, @after, pair.after, level)
  before_quarters = before.quarters(level)
  after_quarters = after.quarters(level)
  quarters = @judge(before_quarters, after_quarters, lanes.any_of_quarter(meeting))
  before_parts = before.parts(level, before_quarters, quarters.opens_before)
  after_parts = after.parts(level, after_quarters, quarters.opens_after)
  Judged {
    before,
    after,
    before_parts,
    after_parts,
    quarters,
    parts: @judge(before_parts, after_parts, meeting),
    squares_opened: Int(pair.opens_before) + Int(pair.opens_after) + quarters.squares_to_open() / 4,
  }
}

// Returns the unsettled parts, and the first lane of each of the largest squares that all changed.
inline fn Judged.listed(self) -> Mask {
  lanes.first_lanes_of(@quarters.changed(), @parts.changed()) | @parts.unsettled()
}

// Returns the square that one of those first lanes stands for.
inline fn Judged.changed_place(self, place: Place, lane: Lane) -> Place {
  lanes.largest_at(place, @quarters.changed(), lane)
}

// Says how that square changed.
inline fn Judged.change(self, lane: Lane) -> Change {
  if has(@quarters.differing | @parts.differing, lane) { return :differing }
  if has(@quarters.lost | @parts.lost, lane) { :lost } else { :gained }
}

inline fn Judged.pair(self, lane: Lane) -> Pair {
  (opens_before, opens_after) = (has(@parts.opens_before, lane), has(@parts.opens_after, lane))
  (before, after) = (@before_parts.at(lane), @after_parts.at(lane))
  Pair {
    before: if opens_before {
      @before.offsets().square(lane, before)
    } else {
      Square { bounds: before }
    },
    after: if opens_after {
      @after.offsets().square(lane, after)
    } else {
      Square { bounds: after }
    },
    opens_before,
    opens_after,
  }
}

// Returns the unsettled parts that are plain tiles in both runs.
inline fn Judged.plain_tiles(self, place: Place, inside: Mask) -> Mask {
  @before_parts.plain_tiles(place, inside)
    & @after_parts.plain_tiles(place, inside)
    & @parts.unsettled()
}

// Does what `pair` does, for one of those.
inline fn Judged.plain_pair(self, lane: Lane, before: Offsets, after: Offsets) -> Pair {
  Pair {
    before: Square.plain_tile(@before_parts, lane, before.at(lane)),
    after: Square.plain_tile(@after_parts, lane, after.at(lane)),
    opens_before: has(@parts.opens_before, lane),
    opens_after: has(@parts.opens_after, lane),
  }
}

// *Twins* are squares that have the same bounds and bytes in both runs, and are skipped. This
// returns the parts whose bytes are worth comparing.
inline fn Walk.possible_twins(self, judged: Judged, place: Place) -> Mask {
  // The bytes are differences from the bounds, so a run that's shifted all over has the same ones.
  claim every lane in 0..16 {
    if has(result, lane) { judged.before_parts.at(lane) == judged.after_parts.at(lane) }
  }

  judged.parts.opens_before
    & judged.parts.opens_after
    & ~judged.before_parts.differences(judged.after_parts)
    & lanes.parts_inside(place, @window.extended)
}

// Marks how the cells of a square in a block changed.
simd fn Walk.mark(self, pair: Pair, place: Place, edit changes: Changes) {
  decreases place.level

  simd512.enable()
  if place.level == tile_level {
    @mark_tile(pair, Corner.of(place), @window.cells_of(place), edit changes)
    return
  }

  (meeting, inside) = @window.parts_of(place)
  judged = @open(pair, place.level, meeting)
  changes.squares_opened += judged.squares_opened
  twins = @possible_twins(judged, place)
  plain_tiles = judged.plain_tiles(place, inside)
  befores = judged.before.offsets_if(pair.opens_before)
  afters = judged.after.offsets_if(pair.opens_after)
  each_lane(judged.listed(), lane => {
    if has(plain_tiles, lane) {
      tiles = judged.plain_pair(lane, befores, afters)
      if has(twins, lane) and @has_same_tile(tiles, befores.size_of(lane)) { return }
      @mark_tile(tiles, Corner.of_part(place, lane), lanes.every_cell, edit changes)
    } else if has(judged.parts.unsettled(), lane) {
      inner = judged.pair(lane)
      if has(twins, lane) and @has_same_bytes(inner) { return }
      @mark(inner, part_of(place, lane), edit changes)
    } else {
      changes.add(judged.change(lane), judged.changed_place(place, lane))
    }
  })
}

inline fn Walk.mark_tile(
  self,
  pair: Pair,
  corner: Corner,
  wanted: CellMask,
  edit changes: Changes,
) {
  judged = @open(pair, tile_level, lanes.any_of_part(wanted))
  Judged { quarters, parts, .. } = judged
  changes.squares_opened += judged.squares_opened + parts.squares_to_open()
  before = judged.before.cells(judged.before_parts, parts.opens_before)
  after = judged.after.cells(judged.after_parts, parts.opens_after)
  CellChanges { differing, lost, gained } = cell_changes(before, after, wanted, @tolerance)
  if differing != 0 {
    found = TileMarks { quarters: quarters.differing, parts: parts.differing, cells: differing }
    changes.differing.add_tile(corner, found)
  }

  if before.missing == after.missing { return }

  changes.lost.add_tile(corner, TileMarks {
    quarters: quarters.lost,
    parts: parts.lost,
    cells: lost,
  })

  changes.gained.add_tile(corner, TileMarks {
    quarters: quarters.gained,
    parts: parts.gained,
    cells: gained,
  })
}

data CellChanges { differing: CellMask, lost: CellMask, gained: CellMask }

// Says how each of a tile's cells that's wanted changed.
inline fn cell_changes(
  before: Cells,
  after: Cells,
  wanted: CellMask,
  tolerance: u32,
) -> CellChanges {
  claim every lane in 0..16, cell in 0..4 {
    change = change_of(before.at(lane, cell), after.at(lane, cell), tolerance)
    is_wanted = has_cell(wanted, lane, cell)
    has_cell(result.differing, lane, cell) == (is_wanted and change is :differing)
      and has_cell(result.lost, lane, cell) == (is_wanted and change is :lost)
      and has_cell(result.gained, lane, cell) == (is_wanted and change is :gained)
  }

  claim if before.missing == after.missing { result.lost == 0 and result.gained == 0 }

  apart = lanes.cell_mask(cell => {
    lanes.mask_of(
      lane => values_differ(before.values[cell][lane], after.values[cell][lane], tolerance)
    )
  })

  CellChanges {
    differing: wanted & ~(before.missing | after.missing) & apart,
    lost: wanted & after.missing & ~before.missing,
    gained: wanted & before.missing & ~after.missing,
  }
}
