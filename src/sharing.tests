// Runs two copies of the real program on one file, on a simulated machine.
import extra/tui
import server/scenarios { HostProcess, becomes_true, read_file, start_command, write_file }
import ./file_format
import ./helpers/key
import ./helpers/samples { school, shape }
import ./main

fn shows(process: HostProcess, text: Str) -> Bool {
  var pane = tui.Pane.new(80, 24, 0)
  _ = pane.push(process.terminal_output().bytes)
  pane.frame(0).text().contains(text)
}

test "two people can't put two containers inside each other at the same time" with scenarios {
  scenarios.run(main.main, autostart: false, () => {
    write_file("assets.json", file_format.encode(school(), []))
    ann = start_command("assets.json", has_terminal: true)
    bo = start_command("assets.json", has_terminal: true)
    ann.type_text("/a-3\r{key.move}a-4")
    bo.type_text("/a-4\r{key.move}a-3")
    expect becomes_true(1s, () => shows(ann, "Move A-3") and shows(bo, "Move A-4"))

    simulate(only: [], () => {
      ann.type_text("\r")
      bo.type_text("\r")
      expect becomes_true(10s, () => shows(ann, "Not saved") or shows(bo, "Not saved"))
    })

    // What was shown as done has been saved, with no need to quit.
    (winner, moved) = if shows(bo, "Not saved") { (ann, "A-4 ..A-3") } else { (bo, "A-3 ..A-4") }
    expect becomes_true(1s, () => shows(winner, "Moved"))
    ann.signal(:kill)
    bo.signal(:kill)
    contents = file_format.decode(read_file("assets.json") else "")
    expect shape(contents.inventory).contains(moved)

    // Only that move has been recorded.
    item = if moved.ends_with("A-3") { "A-3" } else { "A-4" }
    expect contents.history.records.filter(each => each is :made(_)) is [only]
      and only.change() is :moved(move)
      and move.item == item
  })
}
