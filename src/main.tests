// These tests run the real main on a fake terminal. Time is simulated, so waiting takes no time.
import sockets { FakeSignals }
import system { FakeDisk, FakeEnv, FakeLog, FakeStdin, FakeStdout }
import tasks
import unix { FakeTerminal }
import ./samples

with Env = FakeEnv.new(),
  Fs, Disk, FileInfo, FileControl = FakeDisk.new(),
  Log = FakeLog.new(),
  Signals = FakeSignals.new(),
  Stdin = FakeStdin { input: [], stays_open: true },
  Stdout, Console = FakeStdout.new(),
  Terminal = FakeTerminal.new()

test "q quits, and the terminal is put back" {
  // If the q were lost, the program would rightly keep running.
  run_as_written()
  Stdin.after(2s, "q")
  expect main() == 0 and Terminal.mode is :normal
  expect Stdout.out.contains("Cambridge")
}

test "Ctrl-C isn't a success" {
  run_as_written()
  Stdin.after(1s, "\x03")
  expect main() == 130
}

test "the terminal is put back after SIGTERM" {
  run_as_written()  // If the signal were lost, the program would rightly keep running.
  Signals.after(1s, :term)
  _ = main()
  expect Terminal.mode is :normal and Signals.exit_signal == :term
}

test "it says so if there's no terminal" {
  Terminal.attached = false
  expect main() == 1 and Log.lines.any(line => line.contains("can't use the terminal"))
}

test "it shows the file that it's given" {
  run_as_written()
  Fs.files["touch.txt"] = copy "title: Hunting\nbells: 4\npattern: x14".bytes
  Env.arguments = ["touch.txt"]
  Stdin.after(1s, "q")
  expect main() == 0 and Stdout.out.contains("Hunting") and Stdout.out.contains("Sound")
}

test "a file that's missing or has a mistake is reported" {
  run_as_written()
  Env.arguments = ["touch.txt"]
  expect main() == 1 and Log.lines.last() == "longline: touch.txt: no such file or folder"
  Fs.files["touch.txt"] = copy "bells: 4\npattern: x16".bytes
  expect main() == 1 and Log.lines.last() == "longline: line 2: 6 isn't a place on 4 bells"
}

test "a file with several mistakes is refused for one of them" {
  run_as_written()
  Env.arguments = ["touch.txt"]
  Fs.write_file("touch.txt", "bells: 6\nbob: 18\npattern: x19\ncalls: z")
  expect main() == 1 and Log.lines == ["longline: line 3: 9 isn't a place on 6 bells"]
}

test "a runaway count is reported like any other mistake" {
  run_as_written()
  Env.arguments = ["touch.txt"]
  Fs.files["touch.txt"] =
    copy "bells: 6\npattern: x16x16x16,12\nbob: 14\ncalls: 9999999999999H".bytes
  expect main() == 1 and Stdout.out.is_empty()
  expect Log.lines == ["longline: line 4: a composition can't have more than 2,000,000 changes"]
}

test "q quits from the help and the table too" {
  run_as_written()
  Stdin.after(1s, each("?", "w"))
  Stdin.after(2s, "q")
  expect main() == 0
}

test "q and Ctrl-C quit on a screen that's too small" {
  run_as_written()
  (key, code) = each(("q", 0), ("\x03", 130))
  Terminal.rows = 8
  Stdin.after(1s, key)
  expect main() == code and Terminal.mode is :normal
  expect Stdout.out.contains("Enlarge to 20x9") and not Stdout.out.contains("Cambridge")
}

test "Ctrl-Z does nothing on a screen that's too small" {
  run_as_written()
  Terminal.rows = 8
  Stdin.after(1s, "\x1a")
  Stdin.after(2s, "q")
  expect main() == 0 and Stdout.out.utf8_lossy().count("Enlarge to 20x9") == 1
}

test "a mistake in a spliced file is reported like any other" {
  run_as_written()
  Env.arguments = ["touch.txt"]
  Fs.files["touch.txt"] = concat([samples.spliced_minor, "leads: P H"])
  expect main() == 1 and Stdout.out.is_empty()
  expect Log.lines == ["longline: line 5: no method has been given the letter H"]
}

test "a count with a space after it is reported like any other mistake" {
  run_as_written()
  Env.arguments = ["touch.txt"]
  Fs.files["touch.txt"] = concat([samples.spliced_with_cambridge, "leads: P2 L"])
  Stdin.after(1s, "q")  // It would otherwise wait forever if it opened the file.
  expect main() == 1 and Stdout.out.is_empty()
  expect Log.lines == ["longline: line 7: a count can't have a space after it"]
}

test "a reload warns in the words of the message at the start, and q still succeeds" {
  run_as_written()
  broken: List<u8> = each(
    concat(["bells: 4\npattern: x16"]),
    concat(["bells: 4\npattern: x14\ncalls: \x1b"]),
    concat(["bells: 4\npattern: x14\ncalls: \u{202e}"]),
    concat(["bells: 4\npattern: x14\ncalls: \""]),
    List.filled(1, u8(0xff)),
    List<u8>(),
  )
  Terminal.columns = 140
  Env.arguments = ["touch.txt"]
  Fs.write_file("touch.txt", samples.bob_minor)
  Stdin.after(2s, "l")
  Stdin.after(3s, "q")
  tasks.all(
    () => { expect main() == 0 },
    () => {
      _ = tasks.sleep(1s)
      Fs.write_file("touch.txt", broken)
    },
  )

  expect Log.lines.is_empty() and main() == 1
  expect Stdout.out.contains("Not reloaded: {Log.lines[0].trim_prefix("longline: ")}")
}
