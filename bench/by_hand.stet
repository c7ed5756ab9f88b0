// A stack's answers, worked out by expanding each grid in turn and going through its cells.
import gridtree { Grid, Range }
import /tests/helpers/scanning { is_match }

// Gives each cell in each grid to `update`, with the grid's position and the cell's state so far.
inline fn fold<T: Plain>(grids: [Grid], start: T, update: fn(edit T, i32, i32?)) -> List<T> {
  var states = List.filled(grids[0].width() * grids[0].height(), start)
  for position, grid in grids {
    for i, cell in grid.cells() { update(edit states[i], i32(position), cell) }
  }

  states
}

data Counts { matches: i32 = 0, missing: i32 = 0 }

fn counts(grids: [Grid], range: Range) -> List<Counts> {
  fold(grids, Counts {}, (edit so_far, _, cell) => {
    so_far.matches += i32(is_match(cell, range))
    so_far.missing += i32(cell is none)
  })
}

pub type Verdict = met | undecided | neither

// The range has to have some value.
pub fn agreement(grids: [Grid], range: Range, k: Int) -> List<Verdict> {
  counts(grids, range).map(cell => {
    if cell.matches >= k { return Verdict.met }
    if cell.matches + cell.missing >= k and cell.missing < grids.size {
      :undecided
    } else {
      :neither
    }
  })
}

pub fn tally(grids: [Grid], range: Range) -> List<i32?> {
  counts(grids, range).map(cell => if cell.missing < grids.size { cell.matches } else { none })
}

pub fn onset(grids: [Grid], range: Range) -> List<i32?> {
  fold<i32?>(grids, none, (edit first, position, cell) => {
    if first is none and is_match(cell, range) { first = position }
  })
}

data Spell { longest: i32 = 0, current: i32 = 0, has_data: Bool = false }

pub fn longest_spell(grids: [Grid], range: Range) -> List<i32?> {
  spells = fold(grids, Spell {}, (edit spell, _, cell) => {
    spell.current = if is_match(cell, range) { spell.current + 1 } else { 0 }
    spell.longest = max(spell.longest, spell.current)
    spell.has_data |= cell is not none
  })

  spells.map(spell => if spell.has_data { spell.longest } else { none })
}
