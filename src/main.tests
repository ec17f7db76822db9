// These tests run the real main on a fake terminal. Time is simulated, so waiting takes no time.
import sockets { FakeSignals }
import system { FakeEnv, FakeLog, FakeStdin, FakeStdout }
import unix { FakeTerminal }
import extra/tui
import ./jam
import ./tiles

with Env = FakeEnv { vars: Map(), arguments: ["--river", "7"] },
  Log = FakeLog.new(),
  Signals = FakeSignals.new(),
  Stdin = FakeStdin { input: [], stays_open: true },
  Stdout, Console = FakeStdout.new(),
  Terminal = FakeTerminal.new()

test "q quits, and the terminal is put back" {
  // If the q were lost, the program would rightly keep running.
  run_as_written()
  Stdin.after(2s, "q")
  expect main() == 0 and Terminal.mode is :normal
  expect Stdout.out.contains("Spring Log Drive: river 7")
  expect Stdout.out.contains("River 7: you delivered 0 of ")
}

test "Ctrl-C isn't a success" {
  run_as_written()
  Stdin.after(1s, "\x03")
  expect main() == 130
}

test "the terminal is put back after SIGTERM" {
  run_as_written()  // If the signal were lost, the program would rightly keep running.
  Signals.after(1s, :term)
  _ = main()
  expect Terminal.mode is :normal and Signals.exit_signal == :term
}

test "it says so if there's no terminal" {
  Terminal.attached = false
  expect main() == 1 and Log.lines.any(line => line.contains("can't use the terminal"))
}

test "a river that's out of range, or isn't a number, is refused" {
  (river, problem) = each(
    ("-1", "must be from 0 to 4294967295"),
    ("4294967296", "must be from 0 to 4294967295"),
    ("abc", "has to be an integer"),
  )

  Env.arguments = ["--river", river]
  expect main() == 2 and Stdout.out.is_empty()
  expect Log.lines == ["logdrive: --river {problem} (see --help)"]
}

test "quitting the drive prints its score, out of the winter's cut" {
  run_as_written()
  Env.arguments = ["--river", "2"]
  Stdin.after(1s, each("q", "iiq"))
  expect main() == 0 and Stdout.out.contains("River 2: you delivered 0 of 14,120 board feet.")
}

test "--jams or i opens the ice jams, and quitting counts all five rounds" {
  run_as_written()
  has_option = each(true, false)
  if has_option { Env.arguments = ["--jams", "--river", "7"] }
  Stdin.after(1s, if has_option { "q" } else { "iq" })
  feet = [0, 1, 2, 3, 4].sum(round => jam.generate(7, round).cut).with_commas()
  expect main() == 0
  expect Stdout.out.contains("River 7, ice jams: you delivered 0 of {feet} board feet.")
}

test "--jams needs no river" {
  run_as_written()
  Env.arguments = ["--jams"]
  Stdin.after(1s, "q")
  expect main() == 0 and Stdout.out.contains("Ice Jams: river ")
}

// What was on the screen just before the program gave the terminal back.
fn last_screen() -> tui.Frame {
  (shown, _) = Stdout.out.cut_bytes("\x1b[?1049l")
  var pane = tui.Pane.new(80, 24, 0)
  _ = pane.push(shown)
  pane.frame(0)
}

test "a terminal with 16 colors or 256 shows river 278's stones, and both ends of every log" {
  run_as_written()
  Env.arguments = ["--jams", "--river", "278"]
  Env.vars["TERM"] = each("xterm-256color", "xterm", "linux", "screen")
  Stdin.after(1s, "\r")
  Stdin.after(2s, "q")
  expect main() == 0

  text = tiles.visible_text(last_screen())
  expect text.count("▗▖") == 3 and text.contains("(════)(════)")
  expect text.count("(") + text.count("╭╮") == 10 and text.count(")") + text.count("╰╯") == 10
}
