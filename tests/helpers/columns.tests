// A stack's questions in the words of their rules. A *column* is one cell from every grid in turn.
import gridtree { Range }
import ./scanning { is_match }

fn has_no_data(column: [i32?]) -> Bool { column.all(cell => cell is none) }

pub fn tally(column: [i32?], range: Range) -> i32? {
  if has_no_data(column) { none } else { i32(column.count(cell => is_match(cell, range))) }
}

pub fn onset(column: [i32?], range: Range) -> i32? {
  i32(try column.find_where(cell => is_match(cell, range)))
}

pub fn longest_spell(column: [i32?], range: Range) -> i32? {
  if has_no_data(column) { return none }

  var longest = 0
  for start in 0..column.size {
    length =
      column[start..].find_where(cell => not is_match(cell, range)) else (column.size - start)
    longest = max(longest, length)
  }

  i32(longest)
}

pub type Verdict = met | undecided

pub fn agreement(column: [i32?], range: Range, k: Int) -> Verdict? {
  no_value_matches = max(range.low, i32.min_value()) > min(range.high, i32.max_value())
  if no_value_matches or has_no_data(column) { return none }

  matches = column.count(cell => is_match(cell, range))
  if matches >= k { return :met }
  if matches + column.count(cell => cell is none) >= k { :undecided } else { none }
}

// Returns each answer that a column could have, if each of its cells is one of that grid's choices.
pub fn possible_answers(choices: [List<i32?>], answer_of: fn([i32?]) -> i32?) -> List<i32?> {
  var columns: List<List<i32?>> = [[]], answers = List<i32?>()
  for cells in choices {
    columns = columns.flat_map(column => cells.map(cell => column + [cell]))
  }

  for column in columns { answers.push_unique(answer_of(column)) }
  answers
}
