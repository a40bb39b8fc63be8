// Runs two copies of the real program on one file, on a simulated machine.
import server/scenarios { HostProcess, becomes_true, read_file, start_command, write_file }
import ./file_format
import ./helpers/key
import ./helpers/samples { school, shape }
import ./helpers/screens { screen_of }
import ./main

test "two people can't put two containers inside each other at the same time" with scenarios {
  scenarios.run(main.main, autostart: false, () => {
    write_file("assets.json", file_format.encode(school(), []))
    ann = start_command("assets.json", has_terminal: true)
    bo = start_command("assets.json", has_terminal: true)
    ann.type_text("/a-3\r{key.move}a-4")
    bo.type_text("/a-4\r{key.move}a-3")
    expect becomes_true(
      1s,
      () => screen_of(ann).contains("Move A-3") and screen_of(bo).contains("Move A-4"),
    )

    simulate(only: [], () => {
      ann.type_text("\r")
      bo.type_text("\r")
      expect becomes_true(
        10s,
        () => screen_of(ann).contains("Not saved") or screen_of(bo).contains("Not saved"),
      )
    })

    // What was shown as done has been saved, with no need to quit.
    (winner, moved) = if screen_of(bo).contains("Not saved") {
      (ann, "A-4 ..A-3")
    } else {
      (bo, "A-3 ..A-4")
    }

    expect becomes_true(1s, () => screen_of(winner).contains("Moved"))
    ann.signal(:kill)
    bo.signal(:kill)
    contents = file_format.decode(read_file("assets.json") else "")
    expect shape(contents.inventory).contains(moved)

    // Only that move has been recorded.
    item = if moved.ends_with("A-3") { "A-3" } else { "A-4" }
    expect contents.history.records.filter(each => each is :made(_)) is [only]
      and only.change() is :moved(move)
      and move.item == item
  })
}
