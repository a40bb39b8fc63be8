// Enters a small inventory into the built program, and checks that the next run has it and its
// history, and can write it again.
import io
import ./typist { Typist, ctrl }

fn main() {
  var first = Typist.start()
  first.press("", "no rooms yet")
  first.press("{ctrl('R')}101\rLab\r{ctrl('R')}102\rLibrary\r", "Added 102 Library.")
  first.press("{ctrl('N')}A-1\rProjector\r\r", "Added A-1 Projector.")
  first.press("{ctrl('T')}lab\x1b[B\r", "Moved A-1 to 101 Lab.")
  first.quit()

  var second = Typist.start()
  second.press("", "Projector")
  second.press("proj\r", "A-1 is in 101 Lab")
  second.press(ctrl('Y'), "from 102 Library to 101 Lab")
  second.press("\x1b", "Asset custody")
  io.rename("assets.json", "renamed.json")
  second.press("", "The file is gone")
  second.press(ctrl('S'), "Wrote the file again.")
  second.quit()
  if io.read("assets.json") != io.read("renamed.json") { panic("it wrote something else") }
}
