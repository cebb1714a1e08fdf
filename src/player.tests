// Presses keys at the view, and reads its screen. A Session runs it with no terminal.
import extra/term_ui as ui
import extra/tui { Frame }
import ./book { Book }
import ./game { Game }
import ./gauges
import ./ink
import ./picture { Picture }
import ./pilot { key_for }
import ./scene
import ./units
import ./view
import /test/keyboard { down, enter }

const smallest_size = (76, 22)
const panel_columns = 25
const tick_time = 1s / 30

pub data Player { game: Game, session: ui.Session }

pub fn Player.new(book: Str = "") -> Player {
  Player { game: Game(Book.read(book)), session: ui.Session.new((80, 24)) }
}

pub fn Player.smallest(book: Str = "") -> Player {
  var player = Player(book)
  player.session.resize(smallest_size)
  player
}

pub fn Player.frame(edit self) -> Frame {
  @session.render((edit provider) => with ui.View = edit provider {
    view.show(edit @game, :pixels, is_terminal_behind: false)
  })
}

pub fn Player.screen(edit self) -> Text { @frame().text() }

// Types the keys, and then lets that many ticks pass.
pub fn Player.press(edit self, keys: Str, ticks: Int = 0) {
  @session.send_keys(keys)
  _ = @screen()
  for _ in 0..ticks {
    @session.advance(tick_time)
    _ = @screen()
  }
}

// Plays keys that are written as in the book. Drawing every tick would make this slow, so the game
// is ticked directly between keys.
pub fn Player.play(edit self, keys: Str) {
  for press in pilot.presses_of(keys) {
    @press(press.typed)
    for _ in 0..press.ticks {
      if @game.stage is :lowering { @game.tick() }
    }
  }
}

pub fn Player.deliver_first_basket(edit self) {
  @press(down, 125)
  @press(" ", 10)
}

// Plays the wild swing by its keys, until this time or the weighing.
pub fn Player.swing_wildly(edit self, seconds: F64) {
  @press(down + down + enter)
  while @game.stage is not :weighing(_) and @game.delivery.seconds() < seconds {
    tick = @game.delivery.ticks
    if tick % units.ticks_per_second == 0 { @press(key_for(pilot.wild_key(tick))) }
    @game.tick()
  }
}

pub fn Player.shows(edit self, texts: [Str]) -> Bool {
  screen = @screen()
  texts.all(text => screen.contains(text))
}

// The panel at the smallest size, however its words are wrapped.
pub fn Player.panel_words(edit self) -> Text {
  screen = @screen()
  rows = screen.lines().map(line => {
    Text.from_chars(line.pad_end(smallest_size.0).char_list().last_items(panel_columns))
  })

  panel = rows.join(" ")
  panel.words().list().join(" ")
}

// The rows of the screen, without the panel and the line of keys.
pub fn Player.picture(edit self, columns: Size) -> List<List<Char>> {
  screen = @screen()
  lines = screen.lines()
  lines[..lines.size - 1].map(line => copy line.char_list().first_items(columns - panel_columns))
}

// Whether the screen has this picture on its left.
pub fn Player.sees(edit self, picture: Picture) -> Bool {
  screen = @screen()
  lines = screen.lines()
  for row, line in ink.frame_of(picture).text().lines() {
    if not lines[row].starts_with(line) { return false }
  }

  true
}

// What the picture on a screen of 80 by 24 shows, if it has the framing that it has during play.
pub fn Player.spots(edit self) -> List<ink.Spot> {
  frame = @frame()
  ink.in_frame(frame, scene.of(@game.delivery, 55, 23, :pixels)).filter(spot => spot.place.x < 14.0)
}

// The picture and the readings, with their colors. The rest of the panel is left out.
pub fn Player.picture_and_readings(edit self) -> List<ink.Spot> {
  frame = @frame()
  whole = Picture(80, 23, units.point(0.0, 0.0), units.point(80.0, 46.0))
  ink.in_frame(frame, whole).filter(spot => spot.place.x < 55.0 or 4.0 < spot.place.y < 28.0)
}

// Whether the ghost is this far below the pole's tip, and is drawn there.
pub fn Player.has_ghost_at(edit self, depth: F64) -> Bool {
  place = @game.ghost() else return false
  place.y.is_near(depth, 0.005) and ink.is_near_any(place, ink.outline(@spots()), 0.6)
}

// The trace is the only line below the pole, and the basket covers its last meter or two.
pub fn Player.check_trace_is_paying_out(edit self) {
  @session.resize((80, 24))
  dots = @spots().filter(spot => spot.kind is :dot and spot.place.y > 1.0)
  expect dots.all(dot => dot.color == gauges.action_color(:pay_out))
  expect dots.any(dot => dot.place.y < 4.5) and dots.any(dot => dot.place.y > 9.0)
}

// The keys come from the view, so one that's added later needs a hint too.
pub fn Player.check_fit_and_hints(edit self) {
  screen = @screen()
  expect not screen.contains("…")
  for event in @session.active_events() {
    :key(key, _) = event else continue
    name = match key {
      :tab => continue  // The library always listens for it, to move a focus that isn't used here.
      :char(' ') => "space"
      :char(letter) => "{letter}"
      else => "{key}".trim_prefix(":")
    }

    hints = screen.lines().last_items(2).join("\n")
    expect hints.contains("\n{name} ") or hints.contains(" {name} ")
  }
}
