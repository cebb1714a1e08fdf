// How the basket and its ghost are drawn. All that changes without color is here.
import ./honey { Honey }
import ./palette
import ./picture { Patch, Picture }
import ./scenery
import ./units { Point }

// Without color, its pixels would look just like rock, so it's drawn in letters instead.
pub type Look = pixels | letters

// Nothing else is drawn with these.
const wicker_letter = '#'
const honey_letter = 'o'

// The heap of comb shrinks as honey is spilled.
fn art(load: Honey) -> [Str; 2] {
  thirds = (load.in_basket() * 3).ceil_div(honey.full_load)
  [["...", ".h.", "hh.", "hhh"][thirds], "www"]
}

// A basket is the same size whatever it holds.
fn extent(picture: Picture, place: Point) -> Patch {
  scenery.sprite_patch(picture, art(Honey()), place, :right)
}

// The pixels that a basket at this place can hide. A letter fills its whole cell.
pub fn patch(picture: Picture, place: Point, look: Look) -> Patch {
  match look {
    :pixels => extent(picture, place)
    :letters => extent(picture, place).whole_cells()
  }
}

pub fn draw(edit picture: Picture, place: Point, load: Honey, look: Look) {
  scenery.each_pixel(art(load), extent(picture, place), :right, (x, y, color) => {
    match look {
      :pixels => picture.paint(x, y, color)
      :letters => {
        letter = if color == palette.wicker { wicker_letter } else { honey_letter }
        picture.letter_in(x, y.floor_div(2), letter, color)
      }
    }
  })
}

// If what was drawn over a basket of letters has covered all its wicker, this brings back its
// middle.
pub fn keep_in_sight(edit picture: Picture, place: Point, look: Look) {
  if look is :letters and not picture.shows(wicker_letter) {
    picture.letter(place, wicker_letter, palette.wicker)
  }
}

// The outline of a full basket. Nothing else is drawn with these lines, so it needs no color.
pub fn draw_ghost(edit picture: Picture, place: Point) {
  box = extent(picture, place)
  bottom = box.bottom.floor_div(2)
  for row in box.top.floor_div(2)..=bottom {
    picture.letter_in(box.left, row, if row == bottom { '╰' } else { '│' }, palette.ghost)
    picture.letter_in(box.right, row, if row == bottom { '╯' } else { '│' }, palette.ghost)
  }

  for column in box.left + 1..box.right { picture.letter_in(column, bottom, '─', palette.ghost) }
}
