// Lays out a team's table, for either report. Each row has a name and then numbers.
import unicode { Align }
import ./credit { Possessions }
import ./ratings { Rating }
import ./report_text { signed, time_text }

pub type Cell =
  | time(tenths: Int)
  | points(Int)
  | margin(Int)
  | counted(Possessions)
  | estimated(Possessions)
  | rating(Rating?)
  | difference(Rating?)

fn Cell.text(self) -> Text {
  match self {
    :time(tenths) => time_text(tenths)
    :points(points) => "{points}"
    :margin(points) => signed("{points}")
    :counted(possessions) => possessions.text().without_trailing_zeros()
    :estimated(possessions) => "{possessions}"
    :rating(some(rating)) => "{rating}"
    :difference(some(difference)) => signed("{difference}")
    :rating(none) | :difference(none) => "-"
  }
}

fn Cell.without_rating(self) -> Cell {
  if self is :rating(_) | :difference(_) { :rating(none) } else { self }
}

// The first row has the headings.
pub type Table { pub readonly rows: List<List<Text>> }

pub fn Table.new(take headings: List<Text>) -> Table { Table { rows: [headings] } }

pub fn Table.add(edit self, name: Str, cells: [Cell]) {
  var row: List<Text> = [name]
  for cell in cells { row.push(cell.text()) }
  @rows.push(row)
}

// Adds a row such as `others` or `unassigned`, which is no one group's play and so has no ratings.
pub fn Table.add_unrated(edit self, name: Str, cells: [Cell]) {
  @add(name, cells.map(cell => cell.without_rating()))
}

pub fn Table.text(self) -> Text {
  alignments = List<Align>.filled_by(@rows[0].size, at => if at == 0 { :left } else { :right })
  unicode.format_table(@rows, alignments)
}
