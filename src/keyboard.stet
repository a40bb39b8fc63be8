// Tells Esc with a scan behind it from the keys that a terminal sends as Esc and more.
//
// term_ui's `uses_alt: false` isn't enough, since that still drops Esc along with a tag such as
// P104 or OT-4, as a sequence that it doesn't know. So this goes between it and the terminal.
import screen_io { ScreenIo }
import tasks
import extra/tui

const escape = "\x1b"

// This is how kitty's protocol sends Esc. Nothing that follows can become part of it.
const whole_escape = "\x1b[27u"

// The same as term_ui's own limit.
const max_paste_bytes = 16 << 20

// After Esc and O, these are the arrows, Home, End, the keypad's Enter and F1 to F4.
const keys_after_o = ascii_set("ABCDabcdHFMPQRS")

// After Esc, [ and a number, these end a key that has no use here, such as Menu.
const numbered_key_ends = ascii_set("~u$^@E")

// Rewrites a terminal's input, so that each press of Esc is a `whole_escape`.
pub type Keys {
  // This has the input whose meaning isn't clear yet.
  parser: tui.InputParser = tui.InputParser.new(max_paste_bytes),
  ready: List<u8> = [],
}

pub fn Keys.new() -> Keys { Keys {} }

pub fn Keys.push(edit self, input: [u8]) {
  @parser.push(input)
  @rewrite()
}

fn Keys.rewrite(edit self) {
  while @parser.next_without_alt() is some(event) {
    sent = @parser.last_bytes()
    if event is :paste(text) {
      @ready.extend("{escape}[200~{text}{escape}[201~")
    } else if is_one_key(event, sent) {
      @ready.extend(sent)
    } else {
      @ready.extend(sent.replace(escape, whole_escape))
    }
  }
}

// Returns how long to wait for more before calling `flush`, if anything is held back.
fn Keys.next_timeout(self) -> Duration? { @parser.next_timeout() }

pub fn Keys.flush(edit self) {
  @parser.flush()
  @rewrite()
}

pub fn Keys.take_ready(edit self, max_bytes: Size) -> List<u8> {
  rest = @ready.split_off(min(max_bytes, @ready.size))
  replace(edit @ready, rest)
}

// Returns whether a terminal sends this sequence for a key or the mouse. The program never asks it
// a question, so nothing is a reply.
fn is_one_key(event: tui.Event, sent: [u8]) -> Bool {
  match sent {
    [0x1b, 'O', last] => keys_after_o.has(last)
    [0x1b, '[', 'E' | 'G'] => true  // the middle of the keypad
    [0x1b, '[', '0'..='9', .., last] if numbered_key_ends.has(last) => true
    [0x1b, '[', _, ..] => event is :key(_, _) | :mouse(_)
    else => false
  }
}

pub shared port Input = Keys { push, next_timeout, flush, take_ready }

// Wraps the terminal's `ScreenIo`, and passes what's read through `Input`.
pub data Keyboard {}

pub Keyboard is ScreenIo {
  forward size, palette, is_full_screen, hold, release, draw, write, wait_for_resize, suspend

  fn read(self, max_bytes: Size) -> ScreenIo.read {
    loop {
      ready = Input.take_ready(max_bytes)
      if not ready.is_empty() { return :bytes(ready) }
      answer = if Input.next_timeout() is some(patience) {
        tasks.limit_waits(patience, () => ScreenIo.read(max_bytes))
      } else {
        ScreenIo.read(max_bytes)
      }

      match answer {
        :bytes(input) => Input.push(input)
        :timed_out if not tasks.is_canceled() => Input.flush()
        else => return answer
      }
    }
  }
}
