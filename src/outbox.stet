// What the game has drawn and the terminal hasn't taken yet. A task of its own sends that, because
// a write that has begun can't be canceled, and the view has to be able to end without it.
import screen_io { ScreenIo }
import tasks { Notify }

pub shared port Outbox = Unsent { add, text, remove, is_empty, close, is_closed }

pub type Unsent { waiting: Text = "", has_closed: Bool = false }

pub fn Unsent.new() -> Unsent { Unsent {} }

fn Unsent.add(edit self, text: Str) { @waiting.add(text) }

fn Unsent.text(self) -> Text { @waiting }

fn Unsent.remove(edit self, size: Size) { @waiting = copy @waiting[size..] }

fn Unsent.is_empty(self) -> Bool { @waiting.is_empty() }

fn Unsent.close(edit self) { @has_closed = true }

fn Unsent.is_closed(self) -> Bool { @has_closed }

// A screen whose output goes by way of the outbox.
pub type Screen { changed: Notify }

pub Screen is ScreenIo {
  forward size, palette, is_full_screen, hold, release, read, wait_for_resize

  fn write(self, text: Str) { @post(text) }

  fn draw(self, text: Str) -> ScreenIo.draw {
    @post(text)
    _ = @wait_for_terminal()
    :done
  }

  fn suspend(self) -> ScreenIo.suspend {
    if @wait_for_terminal() { ScreenIo.suspend() } else { :canceled }
  }
}

fn Screen.post(self, text: Str) {
  Outbox.add(text)
  @changed.wake_all()
}

// Returns whether the terminal has taken everything.
pub fn Screen.wait_for_terminal(self, limit: Duration = forever) -> Bool {
  @changed.wait_until(limit, () => Outbox.is_empty())
}

// Calls `draw_on`, and returns once the terminal has taken all that it drew, even after a signal.
pub fn while_sending<R>(draw_on: fn(Screen) -> R) -> R {
  changed = Notify.new()
  (result, _) = tasks.all(
    () => {
      drawn = draw_on(Screen { changed })
      Outbox.close()
      changed.wake_all()
      drawn
    },
    () => tasks.uncanceled(forever, () => send_all(changed)),
  )

  result
}

fn send_all(changed: Notify) {
  loop {
    _ = changed.wait_until(() => not Outbox.is_empty() or Outbox.is_closed())
    text = Outbox.text()
    if text.is_empty() { return }
    _ = ScreenIo.draw(text)
    Outbox.remove(text.size)
    changed.wake_all()
  }
}
