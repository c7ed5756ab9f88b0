// These try each question on every short stack of squares, against every column that they allow.
import /tests/helpers/columns
import ../bounds { Bounds, nothing }
import ../lanes { Squares }
import ../range { Limits, Range }

const warm = Range.above(0)

// A square's cells can be any mix of one that matches, one that doesn't and a missing one.
const mixes: List<List<i32?>> = [[1], [0], [none], [1, 0], [1, none], [0, none], [1, 0, none]]

fn outlook_of(cells: [i32?], lane: Lane) -> Outlook {
  var bounds = nothing
  for cell in cells { bounds = bounds.join(Bounds.of_cell(cell)) }

  // The other lanes are all 0.
  var squares = Squares { low: [0; 16], high: [0; 16], gaps: u16(bounds.has_gaps) << lane }
  (squares.low[lane], squares.high[lane]) = (bounds.low, bounds.high)
  Outlook.of(squares, Limits.of(warm))
}

fn expect_settled_if_one_answer(question: Question, size: Int, answer_of: fn([i32?]) -> i32?) {
  for code in 0..mixes.size.pow(size) {
    choices = List.filled_by(size, i => mixes[code / mixes.size.pow(i) % mixes.size])
    lane = code % 16
    answers = question.answers(choices.map(cells => Layer { outlook: outlook_of(cells, lane) }))
    possible = columns.possible_answers(choices, answer_of)
    expect has(answers.unsettled, lane) == (possible.size > 1)
    if possible.size == 1 { expect answers.at(lane) == possible[0] }
  }
}

test "bounds settle a tally just when they allow one answer" {
  expect_settled_if_one_answer(:tally, each(1..=4), column => columns.tally(column, warm))
}

test "bounds settle an onset just when they allow one answer" {
  expect_settled_if_one_answer(:onset, each(1..=4), column => columns.onset(column, warm))
}

test "bounds settle a longest spell just when they allow one answer" {
  size = each(1..=4)
  expect_settled_if_one_answer(:longest_spell, size, column => columns.longest_spell(column, warm))
}

test "bounds settle an agreement just when they allow one answer, for any k" {
  k = each(1..=5)
  expect_settled_if_one_answer(:agreement(k), each(1..=4), column => {
    columns.agreement(column, warm, k).map(verdict => if verdict is :met { met } else { undecided })
  })
}
