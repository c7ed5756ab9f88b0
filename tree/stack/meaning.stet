// What a stack's answers mean, for the claims in questions.stet. A *column* is one cell from each
// layer, which counts once for each of that layer's grids. `n` is how many layers are looked at.
part of questions

// Returns a column's answer, or none if that's missing.
spec fn answer_of(question: Question, layers: [Layer], column: [Kind]) -> Int? {
  n = layers.size
  if not has_data(layers, column, n) { return none }

  matches = grids_with(:matching, layers, column, n)
  match question {
    :agreement(k) if matches >= k => Int(met)
    :agreement(k) if matches + grids_with(:missing, layers, column, n) >= k => Int(undecided)
    :agreement(_) => none
    :tally => matches
    :onset => if matches > 0 { grids_before_match(layers, column, n) } else { none }
    :longest_spell => longest_spell_in(layers, column, n)
  }
}

// Returns the number of grids in which the cell is of this kind.
spec fn grids_with(kind: Kind, layers: [Layer], column: [Kind], n: Int) -> Int {
  claim result >= 0

  if n <= 0 or n > layers.size or n > column.size { return 0 }
  grids_with(kind, layers, column, n - 1)
    + if column[n - 1] == kind { layers[n - 1].count } else { 0 }
}

spec fn grids_in(layers: [Layer], column: [Kind], n: Int) -> Int {
  grids_with(:matching, layers, column, n)
    + grids_with(:failing, layers, column, n)
    + grids_with(:missing, layers, column, n)
}

spec fn has_data(layers: [Layer], column: [Kind], n: Int) -> Bool {
  grids_with(:missing, layers, column, n) < grids_in(layers, column, n)
}

// Returns the number of grids before the first match, which is all of them if there's none.
spec fn grids_before_match(layers: [Layer], column: [Kind], n: Int) -> Int {
  if n <= 0 or n > layers.size or n > column.size { return 0 }
  if grids_with(:matching, layers, column, n) == 0 { return grids_in(layers, column, n) }
  grids_before_match(layers, column, n - 1)
}

// Returns how many of the last grids all match.
spec fn last_spell_in(layers: [Layer], column: [Kind], n: Int) -> Int {
  claim 0 <= result <= grids_with(:matching, layers, column, n)

  if n <= 0 or n > layers.size or n > column.size or column[n - 1] is not :matching { return 0 }
  last_spell_in(layers, column, n - 1) + layers[n - 1].count
}

spec fn longest_spell_in(layers: [Layer], column: [Kind], n: Int) -> Int {
  claim 0 <= result <= grids_with(:matching, layers, column, n)

  if n <= 0 or n > layers.size or n > column.size { return 0 }
  max(longest_spell_in(layers, column, n - 1), last_spell_in(layers, column, n))
}

// Whether the layers' bounds allow this column in a lane.
spec fn allows(layers: [Layer], lane: Lane, column: [Kind]) -> Bool {
  column.size == layers.size
    and every i in 0..layers.size { layers[i].outlook.allows(lane, column[i]) }
}

// Whether each lane that's settled has the answer of every column that its bounds allow.
spec fn are_right(answers: Answers, question: Question, layers: [Layer]) -> Bool {
  every lane: Lane, column: List<Kind> {
    if allows(layers, lane, column) and not has(answers.unsettled, lane) {
      match answer_of(question, layers, column) {
        some(number) => answers.at(lane) is some(value) and value == number
        none => answers.at(lane) is none
      }
    }
  }
}

// Returns the column that does least for a tally, an onset or a spell, of those that are allowed.
spec fn worst(layers: [Layer], lane: Lane) -> [Kind] {
  layers.map(layer => layer.outlook.first_of(lane, :missing, :failing, :matching))
}

// Returns the one that does most.
spec fn best(layers: [Layer], lane: Lane) -> [Kind] {
  layers.map(layer => layer.outlook.first_of(lane, :matching, :failing, :missing))
}

// Whether each layer allows some kind of cell in a lane, as any square's bounds do.
spec fn has_cells(layers: [Layer], lane: Lane) -> Bool {
  every layer in layers {
    has(layer.outlook.matching | layer.outlook.failing | layer.outlook.missing, lane)
  }
}

// Whether each allows just one kind.
spec fn is_known(layers: [Layer], lane: Lane) -> Bool {
  has_cells(layers, lane) and every layer in layers { not has(layer.outlook.varied(), lane) }
}

// Whether each lane that's unsettled has bounds that allow two different answers.
spec fn are_tight(answers: Answers, question: Question, layers: [Layer]) -> Bool {
  every lane: Lane {
    (low, high) = (worst(layers, lane), best(layers, lane))
    if has_cells(layers, lane) and has(answers.unsettled, lane) {
      allows(layers, lane, low)
        and allows(layers, lane, high)
        and answer_of(question, layers, low) != answer_of(question, layers, high)
    }
  }
}

// Whether a layer has to be opened in a lane that's unsettled.
spec fn Question.needs(self, layers: [Layer], i: Int, lane: Lane) -> Bool {
  if not (0 <= i < layers.size and has(layers[i].outlook.varied(), lane)) { return false }
  self is not :onset
    or (has(layers[i].outlook.matching, lane) and not has_sure_match(layers, i, lane))
}

spec fn has_sure_match(layers: [Layer], n: Int, lane: Lane) -> Bool {
  0 < n <= layers.size
    and (layers[n - 1].outlook.first_of(lane, :missing, :failing, :matching) is :matching
      or has_sure_match(layers, n - 1, lane))
}

// The rest are for the loops' invariants.
spec fn Presence.covers(self, layers: [Layer], column: [Kind], n: Int, lane: Lane) -> Bool {
  if has_data(layers, column, n) { has(@possible, lane) } else { not has(@certain, lane) }
}

spec fn Presence.is_tight(self, layers: [Layer], n: Int, lane: Lane) -> Bool {
  has(@certain, lane) == has_data(layers, worst(layers, lane), n)
    and has(@possible, lane) == has_data(layers, best(layers, lane), n)
}

spec fn Spells.are_of(self, layers: [Layer], column: [Kind], n: Int, lane: Lane) -> Bool {
  @current[lane] == last_spell_in(layers, column, n)
    and @longest[lane] == longest_spell_in(layers, column, n)
}

proof fn missing_is_no_data(layers: [Layer], column: [Kind], n: Int) {
  claim if column.all(kind => kind is :missing) { not has_data(layers, column, n) }

  if n > 0 { missing_is_no_data(layers, column, n - 1) }
}
