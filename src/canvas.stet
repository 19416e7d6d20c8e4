// A grid of colored characters, which becomes lines for a terminal.

// `code` is the escape sequence's parameter. The six plain colors stand for destinations.
pub table Ink | code: Str {
  plain       | "0"
  faint       | "0;90"
  bright      | "0;1"
  alarm       | "0;1;31"
  yellow      | "0;33"
  cyan        | "0;36"
  magenta     | "0;35"
  green       | "0;32"
  blue        | "0;94"
  orange      | "0;38;5;208"
}

// An inverted cell has its ink as the background.
pub data Cell { glyph: Char = ' ', ink: Ink = :plain, is_inverted: Bool = false }

pub type Canvas { pub readonly width: Size, pub readonly height: Size, cells: List<Cell> }

pub fn Canvas.new(width: Size, height: Size) -> Canvas {
  Canvas { width, height, cells: List.filled(width * height, Cell {}) }
}

// Whatever falls outside the canvas isn't shown.
pub fn Canvas.put(edit self, column: Int, row: Int, cell: Cell) {
  if 0 <= column < @width and 0 <= row < @height { @cells[row * @width + column] = cell }
}

pub fn Canvas.line(self, row: Int, has_color: Bool) -> Text {
  var out = "", style = Cell {}
  for cell in @cells[row * @width..(row + 1) * @width] {
    if has_color and (cell.ink != style.ink or cell.is_inverted != style.is_inverted) {
      out.add("\u{1b}[{cell.ink.code}{if cell.is_inverted { ";7" } else { "" }}m")
      style = cell
    }

    out.push_char(cell.glyph)
  }

  if style.ink != :plain or style.is_inverted { out.add("\u{1b}[0m") }
  out
}

pub fn inked(text: Str, ink: Ink, has_color: Bool) -> Text {
  if has_color { "\u{1b}[{ink.code}m{text}\u{1b}[0m" } else { text }
}

test "a line changes color only where it has to, and ends plain" {
  var canvas = Canvas(3, 1)
  for column in 1..5 { canvas.put(column, 0, Cell { glyph: 'x', ink: :cyan }) }
  expect canvas.line(0, false) == " xx"
  expect canvas.line(0, true) == " \u{1b}[0;36mxx\u{1b}[0m"
}
