// These tests run the real main on a fake terminal. Time is simulated, so waiting takes no time.
import sockets { FakeSignals }
import system { FakeDisk, FakeEnv, FakeLog, FakeStdin, FakeStdout }
import tasks
import unix { FakeTerminal }
import ./driver
import ./helpers { header }
import ./svg_reader { captions, has_roof_color }

with Env = FakeEnv.new(),
  Fs, Disk, FileInfo, FileControl = FakeDisk.new(),
  Log = FakeLog.new(),
  Signals = FakeSignals.new(),
  Stdin = FakeStdin { input: [], stays_open: true },
  Stdout, Console = FakeStdout.new(),
  Terminal = FakeTerminal.new()

fn saved_facing() -> Int { open("lodge.json", true).app.viewpoint().arc.facing }

test "q quits, and the terminal is put back" {
  // If the q were lost, the program would rightly keep running.
  run_as_written()
  Stdin.after(1s, "v")
  Stdin.after(2s, "q")
  expect main() == 0 and Terminal.mode is :normal
  expect Stdout.out.contains("Fishtail")
}

test "README.md's example leads from the sample to a signboard" {
  run_as_written()
  steps = [
    "\tb",
    "w]{driver.escape}",
    "v",
    "g0\r30000\r",
    "pSeto Chuli\rWhite Peak\r6500\r",
    "r\t \rWhite ridge\r",
    "x\r",
    "q",
  ]
  for i, keys in steps { Stdin.after(1s + 100ms * i, keys) }

  expect main() == 0
  labels = captions(io.read_text("board-hill.svg"))
  expect labels.size == 9 and labels.has("Seto Chuli | White Peak | 6,500 m")
  expect open("lodge.json", false).app.map.lines[7].name == "White ridge"
}

test "Ctrl-C isn't a success" {
  run_as_written()
  Stdin.after(1s, "\x03")
  expect main() == 130
}

test "the terminal is put back after SIGTERM" {
  run_as_written()  // If the signal were lost, the program would rightly keep running.
  Signals.after(1s, :term)
  _ = main()
  expect Terminal.mode is :normal and Signals.exit_signal == :term
}

test "the program says so if there's no terminal" {
  Terminal.attached = false
  expect main() == 1 and Log.lines.any(line => line.contains("can't use the terminal"))
}

test "the last change is saved however the program ends" {
  run_as_written()
  Stdin.after(1s, ".")
  if each(true, false) {
    Signals.after(1100ms, each(:term, :hup))
  } else {
    Stdin.after(1100ms, each("q", "\x03"))
  }

  _ = main()
  expect saved_facing() == 10
}

test "a line that's still being drawn is dropped by Ctrl-C or a closed terminal" {
  run_as_written()
  Stdin.after(1s, ".\tr\t ")
  if each(true, false) { Stdin.after(2s, "\x03") } else { Signals.after(2s, :hup) }

  _ = main()
  expect Stdout.out.contains("2 points") and saved_facing() == 10
  expect open("lodge.json", true).app.map.lines == sample.ghorepani().lines
}

test "work that's under way can be finished after Alt with every key" {
  run_as_written()
  (start, finish) =
    each(("\t", "d"), ("\te", "\x05\x15Seto\r"), ("\tr\t ", "\rSpur\r"), ("\tmL]", "\r"))

  for i, keys in [copy start] + driver.alt_keys() + [finish + "q"] {
    Stdin.after(1s + 100ms * i, keys)
  }

  // This is the fake terminal's size, which sets the length of a step.
  var undisturbed = driver.Driver.new(sample.ghorepani(), (80, 24))
  undisturbed.press(start + finish)
  expect main() == 0 and io.read_text("lodge.json") == storage.to_json(undisturbed.app.map)
}

test "Esc alone closes a form, and again drops the line" {
  run_as_written()
  for i, keys in ["\tr\t \rSpur", driver.escape, driver.escape, ".q"] {
    Stdin.after(1s + 100ms * i, keys)
  }

  expect main() == 0
  expect io.read_text("lodge.json") == storage.to_json(driver.after(".").app.map)
}

test "a file that isn't a valid map is left alone" {
  good = storage.to_json(sample.ghorepani())
  damaged: Text = each(
    "shopping list",
    good.replace("816700", "9816700"),
    good.replace("Fishtail", ""),
    good.replace("title", "heading"),
  )
  Fs.files["lodge.json"] = copy damaged.bytes
  expect main() == 1 and Fs.files["lodge.json"] == damaged.bytes
  expect Log.lines.any(line => line.contains("can't read the map"))
}

test "a file with two peaks on one spot is left alone, and the message names them" {
  // This puts Tukuche on Dhaulagiri.
  twins = storage.to_json(sample.ghorepani())
    .replace("-1360000", "-2080000")
    .replace("3820000", "3280000")
    .replace("692000", "816700")
  Fs.files["lodge.json"] = copy twins.bytes
  expect main() == 1 and Fs.files["lodge.json"] == twins.bytes
  expect Log.lines == [
    "viewboard: can't read the map: the peaks Dhaulagiri and Tukuche are at exactly the same spot",
  ]
}

test "with a full disk it warns, and prints the map at the end" {
  run_as_written()
  Fs.free_bytes = 0
  Stdin.after(1s, ".")
  Stdin.after(3s, "q")
  expect main() == 1 and Stdout.out.contains("SAVED") and Stdout.out.contains(`"facing": 10`)
}

test "an empty map begins by asking how high the terrace is"
    with Env = FakeEnv { vars: Map(), arguments: ["ours.json", "--empty"] } {
  run_as_written()
  Stdin.after(1s, "\r3440\rq")
  expect main() == 0
  map = open("ours.json", false).app.map
  expect map.peaks.is_empty() and map.viewpoints[0].spot.height == 344_000
}

test "an import is saved, and the keys typed right after it reach the map" {
  run_as_written()
  io.save("peaks.csv", "{header}Seto,,28.5,83.7,6000")
  Stdin.after(1s, "ipeaks.csv\r.q")
  expect main() == 0 and saved_facing() == 10
  map = open("lodge.json", true).app.map
  expect map.peaks[8].spot.north == 1_111_949 and map.anchor == sample.ghorepani().anchor
}

test "--empty doesn't clear a map that's already there" {
  io.save("lodge.json", storage.to_json(sample.ghorepani()))
  app = open("lodge.json", true).app
  expect app.map == sample.ghorepani() and app.notice.text.contains("already has a map")
}

// Runs main, which has to exit with `code`, while something else happens at this time.
fn run_while<E>(code: u8, time: Duration, happen: fn() fails E) {
  run_as_written()
  _ = tasks.map_index(2, i => if i == 0 {
    expect main() == code
  } else {
    _ = tasks.sleep(time)
    happen()
  })
}

fn kept_copies() -> List<Text> {
  io.list_names(".").filter(name => name.starts_with("unsaved-"))
}

fn kept_facing() -> Int {
  [kept] = kept_copies() else panic("no copy was kept")
  open("./{kept}", false).app.viewpoint().arc.facing
}

test "if someone else writes the file before or after a change, both versions are kept" {
  Stdin.after(2s, ".")
  Stdin.after(6s, "q")
  run_while(1, each(1s, 4s), () => io.save("lodge.json", "theirs"))
  expect io.read_text("lodge.json") == "theirs" and kept_facing() == 10
}

test "if the file is removed after the last change, the map is kept" {
  Stdin.after(2s, ".")
  Stdin.after(6s, "q")
  run_while(1, 4s, () => io.remove("lodge.json"))
  expect kept_facing() == 10
}

test "someone who only looks has nothing to keep" {
  Stdin.after(2s, "vq")
  run_while(0, 1s, () => io.save("lodge.json", "theirs"))
  expect io.read_text("lodge.json") == "theirs" and kept_copies().is_empty()
}

test "a change is on the disk within a second" {
  Stdin.after(1s, ".")
  Stdin.after(9s, "q")
  run_while(0, 2s, () => { expect saved_facing() == 10 })
}

test "leaving the roofs out doesn't change the map's file" {
  Stdin.after(1s, "w]\r")
  Stdin.after(3s, "x\t\t\x15no\r")
  Stdin.after(5s, "q")
  run_as_written()
  expect main() == 0 and not has_roof_color(io.read_text("board-terrace.svg"))
  expect io.read_text("lodge.json") == storage.to_json(driver.after("w]\r").app.map)
}

test "the warning that the map isn't saved goes once the disk has room again" {
  var state = open("lodge.json", false), session = ui.Session.new((80, 24))
  state.app.turn(5)
  for free_bytes in [0, 1_000_000] {
    Fs.free_bytes = free_bytes
    for _ in 0..3 {
      session.advance(save_interval)
      _ = session.render((edit provider) => with ui.View = edit provider {
        autosave("lodge.json", edit state)
      })
    }

    expect (state.app.save_problem is none) == (free_bytes > 0)
  }

  expect saved_facing() == 10
}

test "opening a map keeps the zero-width spaces in its names" {
  saved = storage.to_json(sample.ghorepani()).replace(`"Dhaulagiri`, "\"\u{200b}Dhaulagiri")
  io.save("lodge.json", saved)
  expect storage.to_json(open("lodge.json", false).app.map) == saved
}
