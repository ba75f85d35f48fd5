// Following an animal, and its card.
import system { FakeDisk }
import unix { FileInfo }
import ./testing/terminal { Terminal }

with Fs, Disk, FileInfo = FakeDisk.new()

test "f follows the nearest animal through its life, and then its child" {
  var terminal = Terminal()
  screen = terminal.press("f")
  first = terminal.app.followed else panic("there's an animal near the cursor")
  expect screen.contains("no. {first.id}") and screen.contains("(o.o)") and screen.contains("coat")
  expect terminal.app.is_zoomed and terminal.app.speed is :stroll
  while terminal.app.followed?.death is none {
    expect terminal.app.world()
      .creatures()
      .any(animal => animal.id == first.id and animal.place == terminal.app.cursor)
    _ = terminal.wait(1)
  }

  expect terminal.wait(1).contains("died of old age")
  _ = terminal.press("f")
  expect terminal.app.followed?.parents is some((mother, father)) and [mother, father].has(first.id)
  expect not terminal.press("\x1b").contains("coat") and terminal.app.followed is none
}

test "there's nobody to follow on an empty island" {
  var terminal = Terminal()
  _ = terminal.press("n".repeat(10) + "s".repeat(10) + "5")
  _ = terminal.wait(2)
  expect terminal.press("f").contains("nobody to follow")
}
