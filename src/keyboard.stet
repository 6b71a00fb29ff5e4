// Watches the bytes that come from a terminal, to tell whether an answer was UTF-8.
import colors
import screen_io { ScreenIo }
import terminal

// What has been typed or pasted at the open question.
pub port Typed {
  clear()
  add(bytes: [u8])

  // The editor has stopped waiting for a key, and drops a character that it has only a part of.
  pause()
  is_utf8() readonly -> Bool

  // Whether Enter has just ended a line that isn't UTF-8.
  is_bad_line() readonly -> Bool
}

// The terminal sends these around a paste. A line end between them isn't Enter, and a pause there
// loses nothing, since the editor waits for the whole paste.
const paste_start = "\u{1b}[200~"
const paste_end = "\u{1b}[201~"

pub shared data TypedBytes {
  bytes: List<u8> = [],
  is_pasting: Bool = false,
  has_lost_text: Bool = false,
}

pub TypedBytes is Typed {
  fn clear(edit self) { self = TypedBytes {} }

  fn add(edit self, bytes: [u8]) {
    for byte in bytes {
      @bytes.push(byte)
      if @bytes.ends_with(paste_start) { @is_pasting = true }
      if @bytes.ends_with(paste_end) { @is_pasting = false }
    }
  }

  fn pause(edit self) {
    if not @is_pasting and @bytes.utf8() is none { @has_lost_text = true }
  }

  fn is_utf8(self) -> Bool { not @has_lost_text and @bytes.utf8() is not none }

  fn is_bad_line(self) -> Bool {
    not @is_pasting and @bytes.last() is some('\r' | '\n') and not @is_utf8()
  }
}

// extra/prompt drops or replaces bytes that aren't UTF-8, so its answer can't show that a line had
// any. This passes each call on to the terminal's screen, and tells `Typed` of all that's read.
pub type WatchedScreen { screen: read terminal.PromptIo }

pub fn WatchedScreen.new(screen: terminal.PromptIo) -> WatchedScreen { WatchedScreen { screen } }

pub WatchedScreen is ScreenIo {
  fn read(self, max_bytes: Size) -> ScreenIo.read {
    // A menu or a yes-or-no question stays open at an Enter that it can't use, so this ends it.
    if Typed.is_bad_line() { return :closed }

    answer = with ScreenIo = @screen { ScreenIo.read(max_bytes) }
    match answer {
      :bytes(bytes) => Typed.add(bytes)
      :closed | :timed_out | :canceled | :malformed => Typed.pause()
    }

    answer
  }

  // The rest are passed on by hand, since `forward` would need each question to have the bare
  // screen.
  fn size(self) -> (Int, Int) {
    with ScreenIo = @screen { ScreenIo.size() }
  }

  fn palette(self) -> colors.ColorSupport {
    with ScreenIo = @screen { ScreenIo.palette() }
  }

  fn is_full_screen(self) -> Bool {
    with ScreenIo = @screen { ScreenIo.is_full_screen() }
  }

  fn hold(self) {
    with ScreenIo = @screen { ScreenIo.hold() }
  }

  fn release(self) {
    with ScreenIo = @screen { ScreenIo.release() }
  }

  fn draw(self, text: Str) -> ScreenIo.draw {
    with ScreenIo = @screen { ScreenIo.draw(text) }
  }

  fn write(self, text: Str) {
    with ScreenIo = @screen { ScreenIo.write(text) }
  }

  fn wait_for_resize(self) -> ScreenIo.wait_for_resize {
    with ScreenIo = @screen { ScreenIo.wait_for_resize() }
  }

  fn suspend(self) -> ScreenIo.suspend {
    with ScreenIo = @screen { ScreenIo.suspend() }
  }
}
