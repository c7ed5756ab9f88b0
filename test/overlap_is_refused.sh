#!/bin/sh
# `overlap` gives none for no cells, which a call would take for the whole grid. So a user's program
# that trims with it mustn't compile.
set -eu

program=tmp/trims_with_overlap.stet
mkdir -p tmp
trap 'rm -f "$program"' EXIT
cat > "$program" <<'END'
import gridtree { Area, Grid, Range }

fn main() {
  grid = Grid.new(3, 2, [281, 305, none, 290, 312, 299])
  whole = Area { x: 0, y: 0, width: 3, height: 2 }
  window = Area { x: 3, y: 0, width: 2, height: 2 }
  Console.print("{grid.count(Range.above(300), window.overlap(whole))}")
}
END

if report=$(stet check "$program" 2>&1) || ! echo "$report" | grep -q 'not-public: .*overlap'; then
  echo "wrong: overlap wasn't refused as private: $report"
  exit 1
fi
