// Answers an agreement as two Regions. A walk can only give a grid, so it gives one whose cells are
// the codes `met` and `undecided`, and a search for each code then lists its cells.
import ../geometry { Area }
import ../measured { Measured }
import ../range { Range }
import ../region { Region }
import ../search
import ../tree { Tree }
import ./questions { Question, Quorum, met, undecided }
import ./walk

pub data Agreement {
  // The cells that match in at least k grids.
  met: Region,

  // The cells that match in fewer, but would reach k if all their missing values matched.
  undecided: Region,
}

// The window has to be inside the grids. Only the stack's own squares count as opened.
pub fn find(trees: [Frozen<Tree>], range: Range, k: Quorum, window: Area) -> Measured<Agreement> {
  question = Question.of_agreement(range, k)
    else return Measured { answer: Agreement { met: Region.of([]), undecided: Region.of([]) } }

  // The searches stay inside the window, so the codes are spared the tiles along its edge.
  Measured { answer: codes, squares_opened } = walk.answer(trees, question, range, window, :rough)
  found = Agreement {
    met: cells_with(met, codes, window),
    undecided: cells_with(undecided, codes, window),
  }

  Measured { answer: found, squares_opened }
}

fn cells_with(code: i32, codes: Tree, window: Area) -> Region {
  search.find(codes, Range.between(code, code), window).answer
}
