// A terminal sends Alt-Esc as Esc twice at once. term_ui reads that as two plain Escs, which would
// close a form and drop a line, so the terminal's input goes through here first.
import screen_io { ScreenIo }

const escape: u8 = 0x1b

// Alt-Esc as kitty's keyboard protocol spells it, which term_ui does read as one key.
const unmistakable = "\x1b[27;3u"

pub data Respelling {}

pub Respelling is ScreenIo {
  forward size, palette, is_full_screen, hold, release, draw, write, wait_for_resize, suspend

  fn read(self, max_bytes: Size) -> ScreenIo.read {
    answer = ScreenIo.read(max_bytes)
    if answer is :bytes(input) { :bytes(respelled(input)) } else { answer }
  }
}

// `input` arrived at one instant. Several Escs in a row become Alt with the key that follows them,
// or Alt-Esc if none does.
pub fn respelled(input: [u8]) -> List<u8> {
  var output = List<u8>(), escapes = 0
  for byte in input {
    if byte == escape {
      escapes += 1
      continue
    }

    // A key such as an arrow begins with an Esc of its own.
    output.grow_by(min(escapes, if byte is '[' | 'O' { 2 } else { 1 }), escape)
    output.push(byte)
    escapes = 0
  }

  if escapes == 1 { output.push(escape) }
  if escapes > 1 { output.extend(unmistakable) }
  output
}

test "input with no two Escs in a row is left as it is" (input: List<u8>, start: Bool, end: Bool) {
  keys = concat([if start { "\x1b" } else { "" }, input, if end { "\x1b" } else { "" }])
  expect keys.contains("\x1b\x1b") or respelled(keys) == keys
}

expect respelled("\x1b\x1bd") == "\x1bd".bytes and respelled("\x1b\x1b[A") == "\x1b\x1b[A".bytes
