// Draws shapes that are measured in meters on a terminal's cells. A cell shows either two solid
// pixels, one above the other, or a mark, which is a character or up to eight braille dots.
// Whatever is drawn last wins the cell.
import extra/tui { Color, Frame, Style }
import ./units { Point, point }

type Mark = blank | dots(u32, Color) | letter(Char, Color)

data Cell {
  backdrop: Color = :usual,
  top: Color? = none,
  bottom: Color? = none,
  mark: Mark = :blank,
}

// The bit for each braille dot, by its row and then its column.
const dot_bits: [[u32; 2]; 4] = [[0x01, 0x08], [0x02, 0x10], [0x04, 0x20], [0x40, 0x80]]
const first_braille: u32 = 0x2800

// A rectangle of pixels, with its edges included.
pub data Patch { left: Int, top: Int, right: Int, bottom: Int }

pub fn Patch.overlaps(self, other: Patch) -> Bool {
  @left <= other.right and other.left <= @right and @top <= other.bottom and other.top <= @bottom
}

// All the pixels of the cells that it touches.
pub fn Patch.whole_cells(self) -> Patch {
  Patch { ..self, top: @top.floor_div(2) * 2, bottom: @bottom.floor_div(2) * 2 + 1 }
}

pub type Picture {
  pub readonly columns: Size,
  pub readonly rows: Size,
  // Pixels for each meter. A pixel is a column wide and half a row high, which is nearly square.
  pub readonly scale: F64,
  top_left: Point,
  cells: List<Cell>,
}

// Centers the area from `low` to `high`, as large as it fits.
pub fn Picture.new(columns: Size, rows: Size, low: Point, high: Point) -> Picture {
  pixels = point(F64(columns), F64(rows * 2))
  scale = min(pixels.x / (high.x - low.x), pixels.y / (high.y - low.y))
  top_left = (low + high - pixels / scale) / 2.0
  Picture { columns, rows, scale, top_left, cells: List.filled(columns * rows, Cell {}) }
}

// The middle of a pixel.
pub fn Picture.place_of(self, x: Int, y: Int) -> Point {
  @top_left + point(F64(x) + 0.5, F64(y) + 0.5) / @scale
}

// Which square a place is in, on a grid with `fineness` squares to a pixel.
fn Picture.square_at(self, place: Point, fineness: F64) -> (Int, Int) {
  square = ((place - @top_left) * (@scale * fineness)).map(F64.floor)
  (square.x.to_int_clamped(-100_000, 100_000), square.y.to_int_clamped(-100_000, 100_000))
}

pub fn Picture.pixel_at(self, place: Point) -> (Int, Int) { @square_at(place, 1.0) }

// The column and row of the cell that a place is in, which may be outside the picture.
fn Picture.cell_at(self, place: Point) -> (Int, Int) {
  (x, y) = @pixel_at(place)
  (x, y.floor_div(2))
}

pub fn Picture.has(self, place: Point) -> Bool {
  (column, row) = @cell_at(place)
  @cell(column, row) is not none
}

fn Picture.cell(self, column: Int, row: Int) -> edit Cell? {
  if not (0 <= column < @columns and 0 <= row < @rows) { return none }
  @cells[row * @columns + column]
}

pub fn Picture.set_backdrop(edit self, column: Int, row: Int, color: Color) {
  edit cell = @cell(column, row) else return
  cell.backdrop = color
}

pub fn Picture.paint(edit self, x: Int, y: Int, color: Color) {
  edit cell = @cell(x, y.floor_div(2)) else return
  cell.mark = :blank
  if y % 2 == 0 { cell.top = color } else { cell.bottom = color }
}

pub fn Picture.letter(edit self, place: Point, letter: Char, color: Color) {
  (column, row) = @cell_at(place)
  @letter_in(column, row, letter, color)
}

pub fn Picture.letter_in(edit self, column: Int, row: Int, letter: Char, color: Color) {
  edit cell = @cell(column, row) else return
  cell.mark = :letter(letter, color)
}

pub fn Picture.shows(self, letter: Char) -> Bool {
  @cells.any(cell => cell.mark is :letter(shown, _) and shown == letter)
}

// The pixels that a letter at this place hides.
pub fn Picture.letter_patch(self, place: Point) -> Patch {
  (column, row) = @cell_at(place)
  Patch { left: column, top: row * 2, right: column, bottom: row * 2 + 1 }
}

// If a place is outside the picture, the nearest cell gets an arrow that points to it.
pub fn Picture.point_out(edit self, place: Point, color: Color) {
  (column, row) = @cell_at(place)
  (near_column, near_row) = (min(max(column, 0), @columns - 1), min(max(row, 0), @rows - 1))
  letter = arrow((column - near_column).sign(), (row - near_row).sign()) else return
  edit cell = @cell(near_column, near_row) else return
  cell.mark = :letter(letter, color)
}

table arrow(right: Int, down: Int) -> Char? {
  0  | -1 => '↑'
  0  | 1  => '↓'
  -1 | 0  => '←'
  1  | 0  => '→'
  -1 | -1 => '↖'
  1  | -1 => '↗'
  -1 | 1  => '↙'
  1  | 1  => '↘'
  _  | _  => none
}

pub fn Picture.dot(edit self, place: Point, color: Color) {
  (x, y) = @square_at(place, 2.0)
  edit cell = @cell(x.floor_div(2), y.floor_div(4)) else return

  // A cell's dots share one color, so those of another color give way.
  kept = if cell.mark is :dots(bits, earlier) and earlier == color { bits } else { 0 }
  cell.mark = :dots(kept | dot_bits[y.floor_mod(4)][x.floor_mod(2)], color)
}

pub fn Picture.line(edit self, from: Point, to: Point, color: Color) {
  steps = ((to - from).max_abs_component() * @scale * 2.0).ceil().to_int_clamped(1, 100_000)
  for step in 0..=steps { @dot(from.mix(to, F64(step) / F64(steps)), color) }
}

pub fn Picture.draw(self, edit frame: Frame) {
  for index, cell in @cells {
    (shown, style) = cell.appearance()
    frame.put(index % @columns, index / @columns, "{shown}", style)
  }
}

// Solid pixels are always drawn with ink, so that a terminal without colors still shows them.
fn Cell.appearance(self) -> (Char, Style) {
  behind = if @top is not none and @bottom is some(color) { color } else { @backdrop }
  match (@mark, @top, @bottom) {
    (:letter(letter, color), _, _) => (letter, Style { color, background: behind, bold: true })
    (:dots(bits, color), _, _) => {
      (Char.of(first_braille + bits) else panic("not braille"), Style { color, background: behind })
    }
    (:blank, some(color), _) =>
      (if @bottom == color { '█' } else { '▀' }, Style { color, background: behind })
    (:blank, none, some(color)) => ('▄', Style { color, background: behind })
    (:blank, none, none) => (' ', Style { background: behind })
  }
}
