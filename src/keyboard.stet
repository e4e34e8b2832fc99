// A terminal sends Alt and a key as Esc and that key. The widgets read those as one key, except for
// Alt-Esc, which they'd take for Esc twice.
import screen_io { ScreenIo }

// Passes the terminal on, with Alt-Esc spelled so that it's read as a key with Alt.
pub data WithAltEscape {}

pub WithAltEscape is ScreenIo {
  forward size, palette, is_full_screen, hold, release, draw, write, wait_for_resize, suspend

  fn read(self, max_bytes: Size) -> ScreenIo.read {
    match ScreenIo.read(max_bytes) {
      :bytes(bytes) if bytes.strip_suffix("\x1b\x1b") is some(earlier) =>
        :bytes(concat([earlier, "\x1b[27;3u"]))
      other => other
    }
  }
}
