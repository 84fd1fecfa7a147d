// Notes a file's cells of several lines as it's read. Such a cell may be a real note, or may be all
// that lies between two ditto marks, with a row hidden in it.

pub type MultilineCells {
  pub readonly sheet: Text,
  pub readonly lines: List<Size> = [],  // for each cell with an LF or a CR, its row's first line
}

pub fn MultilineCells.new(sheet: Str) -> MultilineCells { MultilineCells { sheet } }

pub fn MultilineCells.note_row(edit self, cells: [Text], line: Size) {
  for cell in cells {
    if cell.has('\n') or cell.has('\r') { @lines.push(line) }
  }
}
