// What the game has drawn and the terminal hasn't taken yet.
import screen_io { ScreenIo }

pub shared port Outbox = Unsent { add, remove, is_empty }

pub type Unsent { text: Text = "" }

pub fn Unsent.new() -> Unsent { Unsent {} }

fn Unsent.add(edit self, text: Str) { @text.add(text) }

fn Unsent.remove(edit self, size: Size) { @text = copy @text[size..] }

fn Unsent.is_empty(self) -> Bool { @text.is_empty() }

// A screen that keeps each picture in the outbox until the terminal has taken it.
pub data Screen {}

pub Screen is ScreenIo {
  forward size, palette, is_full_screen, hold, release, write, read, wait_for_resize, suspend

  fn draw(self, text: Str) -> ScreenIo.draw {
    Outbox.add(text)
    drawn = ScreenIo.draw(text)
    Outbox.remove(text.size)
    drawn
  }
}
