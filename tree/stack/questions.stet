// A stack's questions, and what all its grids' bounds for a square say about them. A cell is just a
// square whose bounds leave nothing open, so the same rules give each cell's answer.
part meaning

import ../lanes { Lane, Mask, Values, has }
import ../range { Limits, Range }
import ./outlook { Kind, Outlook }

pub type Question = agreement(Quorum) | tally | onset | longest_spell

// How many grids have to match.
pub type Quorum = Int where it >= 1

// An agreement's answer is one of these, or missing for a cell that's neither.
pub const met: i32 = 1
pub const undecided: i32 = 0

type Count = i32 where it >= 1

// One or more grids in a row that have the same outlook. `to_open` has the lanes that have to be
// opened in it, and `source` is the walk's note of where to find them.
pub data Layer { outlook: Outlook, count: Count = 1, to_open: Mask = 0, source: Size = 0 }

// Each lane's answer, which means nothing if the lane is unsettled.
pub data Answers { values: Values, missing: Mask, unsettled: Mask }

pub inline fn Answers.at(self, lane: Lane) -> i32? {
  if has(@missing, lane) { none } else { @values[lane] }
}

pub inline fn Question.answers(self, layers: [Layer]) -> Answers {
  claim are_right(result, self, layers)
  claim if self is not :agreement(_) { are_tight(result, self, layers) }

  // A cell is always settled, and so is a square that no grid could open.
  claim every lane: Lane {
    if is_known(layers, lane) { not has(result.unsettled, lane) }
  } by {
    prove if is_known(layers, lane) { worst(layers, lane) == best(layers, lane) }
  }

  // Missing values alone never make an answer, not even a 0.
  claim every lane: Lane, column: List<Kind> {
    is_answered = allows(layers, lane, column) and not has(result.unsettled, lane)
    if is_answered and column.all(kind => kind is :missing) { result.at(lane) is none }
  } by {
    missing_is_no_data(layers, column, layers.size)
  }

  match self {
    :agreement(quorum) => agreement(layers, quorum)
    :tally => tally(layers)
    :onset => onset(layers)
    :longest_spell => longest_spell(layers)
  }
}

// Returns the answers, and says what each layer has to open among the lanes that are wanted.
pub inline fn Question.judge(self, edit layers: [Layer], wanted: Mask) -> Answers {
  claim result == @answers(old layers)
  claim layers.size == (old layers).size and every i in 0..layers.size {
    layers[i] == Layer { ..(old layers)[i], to_open: layers[i].to_open }
  }

  claim every i in 0..layers.size, lane in 0..16 {
    has(layers[i].to_open, lane)
      == (has(result.unsettled & wanted, lane) and @needs(old layers, i, lane))
  }

  answers = @answers(layers)
  var unsettled = answers.unsettled & wanted
  for n, edit layer in layers {
    invariant every lane in 0..16 {
      is_past = self is :onset and has_sure_match(old layers, n, lane)
      has(unsettled, lane) == (has(answers.unsettled & wanted, lane) and not is_past)
    }

    invariant every i in 0..n, lane in 0..16 {
      has(layers[i].to_open, lane)
        == (has(answers.unsettled & wanted, lane) and @needs(old layers, i, lane))
    }

    layer.to_open = layer.outlook.varied() & unsettled

    // An onset doesn't tell a missing cell from one that fails, or look past a sure match.
    if self is :onset {
      layer.to_open &= layer.outlook.matching
      unsettled &= ~layer.outlook.sure()
    }
  }

  answers
}

// Adds a number to some of the lanes.
inline fn raised(counts: Values, mask: Mask, by: i32) -> Values {
  claim every lane in 0..16 {
    result[lane] == counts[lane] + if has(mask, lane) { by } else { 0 }
  }

  lanes.values(lane => counts[lane] + if has(mask, lane) { by } else { 0 })
}

// Whether cells have a value in any grid: they may in the lanes of `possible`, and all do in those
// of `certain`.
data Presence { possible: Mask = 0, certain: Mask = 0 }

inline fn Presence.add(edit self, outlook: Outlook) {
  @possible |= outlook.matching | outlook.failing
  @certain |= ~outlook.missing
}

// Answers a question whose answer is from `least` to `most`, unless the cell has no values at all.
inline fn answers_between(least: Values, most: Values, presence: Presence) -> Answers {
  Answers {
    values: least,
    missing: ~presence.possible,
    unsettled: lanes.mask_of(lane => least[lane] != most[lane])
      | (presence.possible & ~presence.certain),
  }
}

inline fn tally(layers: [Layer]) -> Answers {
  claim are_right(result, :tally, layers) and are_tight(result, :tally, layers)

  var least: Values = [0; 16], most: Values = [0; 16], presence = Presence {}
  for n, layer in layers {
    invariant every lane: Lane, column: List<Kind> {
      if allows(layers, lane, column) {
        least[lane] <= grids_with(:matching, layers, column, n) <= most[lane]
          and presence.covers(layers, column, n, lane)
      }
    }

    invariant every lane: Lane {
      if has_cells(layers, lane) {
        least[lane] == grids_with(:matching, layers, worst(layers, lane), n)
          and most[lane] == grids_with(:matching, layers, best(layers, lane), n)
          and presence.is_tight(layers, n, lane)
      }
    }

    least = raised(least, layer.outlook.sure(), layer.count)
    most = raised(most, layer.outlook.matching, layer.count)
    presence.add(layer.outlook)
  }

  answers_between(least, most, presence)
}

// It's settled if the first grid that could match is sure to, or there's none.
inline fn onset(layers: [Layer]) -> Answers {
  claim are_right(result, :onset, layers) and are_tight(result, :onset, layers)

  var answers = Answers { values: [0; 16], missing: lanes.every_lane, unsettled: 0 }
  for n, layer in layers {
    invariant every lane: Lane, column: List<Kind> {
      if allows(layers, lane, column) and not has(answers.unsettled, lane) {
        has(answers.missing, lane) == (grids_with(:matching, layers, column, n) == 0)
          and answers.values[lane] == grids_before_match(layers, column, n)
      }
    }

    invariant every lane: Lane {
      (low, high) = (worst(layers, lane), best(layers, lane))
      if has_cells(layers, lane) and has(answers.unsettled, lane) {
        not has(answers.missing, lane)
          and grids_with(:matching, layers, high, n) > 0
          and grids_before_match(layers, high, n) < grids_before_match(layers, low, n)
      }
    }

    first = answers.missing & layer.outlook.matching
    answers.unsettled |= first & ~layer.outlook.sure()
    answers.missing &= ~first
    answers.values = raised(answers.values, answers.missing, layer.count)
  }

  answers
}

// Each lane's longest run of matches so far, and the run that the last grid is part of.
data Spells { longest: Values = [0; 16], current: Values = [0; 16] }

inline fn Spells.add(edit self, matching: Mask, count: i32) {
  @current = lanes.choose(matching, raised(@current, matching, count), [0; 16])
  @longest = lanes.values(lane => max(@longest[lane], @current[lane]))
}

// A grid that could go either way may not matter, if a longer spell is sure to be elsewhere.
inline fn longest_spell(layers: [Layer]) -> Answers {
  claim are_right(result, :longest_spell, layers) and are_tight(result, :longest_spell, layers)

  var least = Spells {}, most = Spells {}, presence = Presence {}
  for n, layer in layers {
    invariant every lane: Lane, column: List<Kind> {
      if allows(layers, lane, column) {
        least.current[lane] <= last_spell_in(layers, column, n) <= most.current[lane]
          and least.longest[lane] <= longest_spell_in(layers, column, n) <= most.longest[lane]
          and presence.covers(layers, column, n, lane)
      }
    }

    invariant every lane: Lane {
      if has_cells(layers, lane) {
        least.are_of(layers, worst(layers, lane), n, lane)
          and most.are_of(layers, best(layers, lane), n, lane)
          and presence.is_tight(layers, n, lane)
      }
    }

    least.add(layer.outlook.sure(), layer.count)
    most.add(layer.outlook.matching, layer.count)
    presence.add(layer.outlook)
  }

  answers_between(least.longest, most.longest, presence)
}

// `agreement`, below, takes a missing value to be one that might match. None could if the range has
// no values, so then there's no question to ask, and no cell is met or undecided.
pub fn Question.of_agreement(range: Range, quorum: Quorum) -> Question? {
  limits = Limits.of(range)
  if limits.low <= limits.high { Question.agreement(quorum) } else { none }
}

inline fn agreement(layers: [Layer], quorum: Quorum) -> Answers {
  claim are_right(result, :agreement(quorum), layers)
  claim every lane: Lane {
    if is_known(layers, lane) { not has(result.unsettled, lane) }
  }

  // A cell's *potential* is the number of grids in which it matches or is missing.
  var least: Values = [0; 16], most: Values = [0; 16], presence = Presence {}
  var least_potential: Values = [0; 16], most_potential: Values = [0; 16], size = 0
  for n, layer in layers {
    invariant every lane: Lane, column: List<Kind> {
      matches = grids_with(:matching, layers, column, n)
      potential = matches + grids_with(:missing, layers, column, n)
      if allows(layers, lane, column) {
        least[lane] <= matches <= most[lane]
          and least_potential[lane] <= potential <= most_potential[lane]
          and size == grids_in(layers, column, n)
          and presence.covers(layers, column, n, lane)
      }
    }

    invariant every lane: Lane {
      if is_known(layers, lane) {
        least[lane] == most[lane]
          and least_potential[lane] == most_potential[lane]
          and has(presence.possible, lane) == has(presence.certain, lane)
      }
    }

    Layer { outlook, count, .. } = layer
    least = raised(least, outlook.sure(), count)
    most = raised(most, outlook.matching, count)
    least_potential = raised(least_potential, ~outlook.failing, count)
    most_potential = raised(most_potential, outlook.matching | outlook.missing, count)
    presence.add(outlook)
    size += count
  }

  if quorum > size {
    return Answers { values: [0; 16], missing: lanes.every_lane, unsettled: 0 }
  }

  k = i32(quorum)
  all_met = at_least(least, k)
  all_undecided = at_least(least_potential, k) & ~at_least(most, k) & presence.certain

  // If every grid is needed and none can match, a cell either fails somewhere or has no data.
  hopeless = lanes.all_if(quorum == size) & ~at_least(most, 1)
  all_neither = ~at_least(most_potential, k) | ~presence.possible | hopeless
  Answers {
    values: lanes.choose(all_met, [met; 16], [undecided; 16]),
    missing: all_neither,
    unsettled: ~(all_met | all_undecided | all_neither),
  }
}

inline fn at_least(counts: Values, limit: i32) -> Mask {
  lanes.mask_of(lane => counts[lane] >= limit)
}
