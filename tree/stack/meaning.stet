// What a stack's answers mean, for the claims in questions.stet. A *column* is one cell from each
// layer, which counts once for each of that layer's grids. `n` is how many layers are looked at.
import ../lanes { Lane }
import ./outlook { Kind }
import ./questions { Answers, Layer, Question, met, undecided }

// Whether the layers' bounds allow this column in a lane.
pub spec fn allows(layers: [Layer], lane: Lane, column: [Kind]) -> Bool {
  column.size == layers.size
    and every i in 0..layers.size { layers[i].outlook.allows(lane, column[i]) }
}

// Returns the number of grids in which the cell is of this kind.
pub spec fn grids_with(kind: Kind, layers: [Layer], column: [Kind], n: Int) -> Int {
  claim result >= 0

  if n <= 0 or n > layers.size or n > column.size { return 0 }
  grids_with(kind, layers, column, n - 1)
    + if column[n - 1] == kind { layers[n - 1].count } else { 0 }
}

pub spec fn grids_in(layers: [Layer], column: [Kind], n: Int) -> Int {
  grids_with(:matching, layers, column, n)
    + grids_with(:failing, layers, column, n)
    + grids_with(:missing, layers, column, n)
}

pub spec fn has_data(layers: [Layer], column: [Kind], n: Int) -> Bool {
  grids_with(:missing, layers, column, n) < grids_in(layers, column, n)
}

// Returns the number of grids before the first match, which is all of them if there's none.
pub spec fn grids_before_match(layers: [Layer], column: [Kind], n: Int) -> Int {
  if n <= 0 or n > layers.size or n > column.size { return 0 }
  if grids_with(:matching, layers, column, n) == 0 { return grids_in(layers, column, n) }
  grids_before_match(layers, column, n - 1)
}

// Returns how many of the last grids all match.
pub spec fn last_spell(layers: [Layer], column: [Kind], n: Int) -> Int {
  claim result >= 0

  if n <= 0 or n > layers.size or n > column.size or column[n - 1] is not :matching { return 0 }
  last_spell(layers, column, n - 1) + layers[n - 1].count
}

pub spec fn longest_spell(layers: [Layer], column: [Kind], n: Int) -> Int {
  claim result >= 0

  if n <= 0 {
    0
  } else {
    max(longest_spell(layers, column, n - 1), last_spell(layers, column, n))
  }
}

// Returns a column's answer, or none if that's missing.
pub spec fn answer(question: Question, layers: [Layer], column: [Kind]) -> Int? {
  n = layers.size
  if not has_data(layers, column, n) { return none }

  matches = grids_with(:matching, layers, column, n)
  match question {
    :agreement(k) => if matches >= k {
      Int(met)
    } else if matches + grids_with(:missing, layers, column, n) >= k {
      Int(undecided)
    } else {
      none
    }
    :tally => matches
    :onset => if matches > 0 { grids_before_match(layers, column, n) } else { none }
    :longest_spell => longest_spell(layers, column, n)
  }
}

// Whether each lane that's settled has the answer of every column that its bounds allow.
pub spec fn are_right(answers: Answers, question: Question, layers: [Layer]) -> Bool {
  every lane: Lane, column: List<Kind> {
    if allows(layers, lane, column) and not lanes.has(answers.unsettled, lane) {
      match answer(question, layers, column) {
        some(number) => answers.at(lane) is some(value) and value == number
        none => answers.at(lane) is none
      }
    }
  }
}
