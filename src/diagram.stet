// Where each track goes in a picture. Sidings are on every other row, and a switch is on the row
// between its two sets of sidings. A branch runs up or down from its switch, and then to the right.
import ./plan { Plan }

// The columns to the left of the crest, where wagons wait.
pub const approach_columns = 9

// A track's cells: `climb` rows from its switch, in the column `from`, and then along `row` as far
// as the column `to`. A climb's last cell is the corner.
pub data Strip { row: Int, from: Int, to: Int, climb: Int }

pub type Diagram {
  pub readonly strips: List<Strip>,
  pub readonly rows: Int,
  pub readonly column_length: Int,  // the length of track that a column stands for
  pub readonly width: Int,          // as far as the furthest buffer stop
}

// Each track takes at least a column, so it's wider than `columns` if a route has too many tracks.
pub fn Diagram.new(plan: Plan, columns: Int) -> Diagram {
  require columns > approach_columns + 1

  longest = plan.tracks.map(track => track.end).max() else panic("a plan has a track")
  column_length = longest.ceil_div(columns - approach_columns - 1)

  var strips =
    List.filled(plan.tracks.size, Strip { row: 0, from: approach_columns - 1, to: 0, climb: 0 })
  var tracks_after = List.filled(plan.tracks.size, 0)  // on the route that has the most
  for index, track in reverse plan.tracks {
    strips[index].row = match track.exit {
      :buffer => 2 * track.first_siding
      :onward => strips[index + 1].row
      :switch(right) => 2 * plan.tracks[right].first_siding - 1
    }

    if track.exit is :buffer { continue }
    tracks_after[index] = 1 + max(tracks_after[index + 1], tracks_after[plan.branch(index, :right)])
  }

  for index, track in plan.tracks {
    // It's drawn to scale, as long as that leaves room for the tracks after it and a buffer stop.
    to_scale = approach_columns - 1 + track.end / column_length
    strips[index].to = max(min(to_scale, columns - 2 - tracks_after[index]), strips[index].from + 1)
    if track.exit is :buffer { continue }
    for side in [plan.branch(index, :left), plan.branch(index, :right)] {
      strips[side].from = strips[index].to
      strips[side].climb = strips[side].row - strips[index].row
    }
  }

  furthest = strips.map(strip => strip.to).max() else panic("a plan has a track")
  Diagram { strips, rows: 2 * plan.sidings.size - 1, column_length, width: furthest + 2 }
}

pub fn Strip.size(self) -> Int { @climb.abs() + @to - @from }

// The column and row of one of its cells, counted in the direction of travel.
pub fn Strip.cell(self, index: Int) -> (Int, Int) {
  rows_left = @climb.abs() - 1 - index
  if rows_left >= 0 { (@from, @row - @climb.sign() * rows_left) } else { (@from - rows_left, @row) }
}

test "a branch leaves its switch, turns a corner and runs to the right" {
  layout = plan.parse("""
    track hill length 500 fall 10 to a inner
    track inner length 200 fall 0 to b c
    siding a length 500 fall 0
    siding b length 100 fall 0
    siding c length 300 fall 0
    """)
  strips = Diagram(layout, 20).strips
  expect strips.map(strip => strip.row) == [1, 0, 3, 2, 4]
  expect strips.map(strip => strip.to) == [13, 18, 15, 16, 18]
  expect List.filled_by(strips[2].size(), index => strips[2].cell(index))
    == [(13, 2), (13, 3), (14, 3), (15, 3)]
}
