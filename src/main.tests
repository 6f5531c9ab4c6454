// These tests run the real main on a fake terminal. Time is simulated, so waiting takes no time.
import sockets { FakeSignals }
import system { FakeEnv, FakeLog, FakeStdin, FakeStdout }
import tasks
import unix { FakeTerminal }

with Env = FakeEnv.new(),
  Log = FakeLog.new(),
  Signals = FakeSignals.new(),
  Stdin = FakeStdin { input: [], stays_open: true },
  Stdout, Console = FakeStdout.new(),
  Terminal = FakeTerminal.new()

const average = "Average time with full marks:"

test "q and y quit, and the terminal is put back" {
  // If the q were lost, the program would rightly keep running.
  run_as_written()
  Stdin.after(1s, "L")
  Stdin.after(2s, "qy")
  expect main() == 0 and Terminal.mode is :normal
  expect Stdout.out.contains("Slide Rule Practice")
  expect not Stdout.out.ends_with("Decimal 0/0\n")
}

test "the score is left on the terminal" {
  run_as_written()
  Env.arguments = ["--seed", "3"]
  Stdin.after(1s, "33.8\r")
  Stdin.after(2s, "qy")
  expect main() == 0 and Stdout.out.contains("√11.4")
  expect Stdout.out.ends_with("Reading 1/1   Decimal 0/1\n")
}

test "a character that the terminal doesn't send as UTF-8 gets the answer refused" {
  run_as_written()
  Env.arguments = ["--seed", "3"]
  latin_1: u8 = each(0xa0, 0xb7, 0xd7, 0xf7)  // A no-break space, ·, × and ÷.
  Stdin.after(1s, ['3', latin_1, '3', '8', '\r'])
  Stdin.after(2s, "\x7f\x7f\x7f.38\rqy")
  expect main() == 0 and Stdout.out.contains("3?38") and Stdout.out.contains("Use only digits")
  expect Stdout.out.ends_with("Reading 1/1   Decimal 1/1\n{average} single problems 0:02\n")
}

test "the time goes by the clock, and leaves out a spell in a window that's too small" {
  run_as_written()
  Env.arguments = ["--seed", "3"]
  for (time, columns) in [(2s, 40), (32s, 80)] {
    Terminal.after(time, columns, 24)
    Signals.after(time, :winch)
  }

  Stdin.after(33.7s, "3.38\r")
  Stdin.after(40s, "qy")
  expect main() == 0 and Stdout.out.contains("Time 0:03")
}

test "the average is of the times that were shown, and follows the score" {
  run_as_written()
  Env.arguments = ["--seed", "3"]
  Stdin.after(3.7s, "3.38\rr")
  Stdin.after(13.7s, "\r")
  Stdin.after(20.4s, "101.5\r")
  Stdin.after(25s, "qy")
  expect main() == 0 and Stdout.out.contains("Time 0:06")
  expect Stdout.out.ends_with("Reading 2/2   Decimal 2/2\n{average} single problems 0:04\n")
}

test "single problems and chains each have their own average" {
  run_as_written()
  Env.arguments = ["--seed", "3"]
  Stdin.after(2.5s, "3.38\rc")
  Stdin.after(68s, "1667\r")
  Stdin.after(70s, "qy")
  expect main() == 0 and Stdout.out.contains("540 × 92.3 ÷ 29.9")
  expect Stdout.out.contains("Time 1:05")
  expect Stdout.out.ends_with("Decimal 2/2\n{average} single problems 0:02, chains 1:05\n")
}

test "an answer without full marks has a time, but brings no average" {
  (answer, score) =
    each(("33.8", "Reading 1/1   Decimal 0/1"), ("3.42", "Reading ½/1   Decimal 1/1"))
  run_as_written()
  Env.arguments = ["--seed", "3"]
  Stdin.after(4.5s, "{answer}\r")
  Stdin.after(6s, "qy")
  expect main() == 0 and Stdout.out.contains("Time 0:04") and Stdout.out.ends_with("{score}\n")
}

test "Ctrl-C prints the score and the average, without the problem that I was working on" {
  run_as_written()
  Env.arguments = ["--chains", "--seed", "1"]
  Stdin.after(30.5s, "293\r")
  Stdin.after(31.5s, "\r")
  Stdin.after(50.5s, "\x03")
  expect main() == 130 and Stdout.out.contains("959 × 7.61 ÷ 24.9")
  expect Stdout.out.ends_with("Reading 1/1   Decimal 1/1\n{average} chains 0:30\n")
}

test "--chains starts with a chain" {
  run_as_written()
  Env.arguments = ["--chains", "--seed", "1"]
  Stdin.after(1s, "qy")
  expect main() == 0 and Stdout.out.contains("{App.new(1, :chain).round.problem}")
  expect Stdout.out.contains("multiply by turns")
}

test "with no seed, two runs set different problems" {
  run_as_written()
  var outputs = List<List<u8>>()
  for _ in 0..2 {
    Stdin.after(1s, "qy")
    expect main() == 0
    outputs.push(replace(edit Stdout.out, []))
  }

  expect outputs[0] != outputs[1]
}

test "the replay glides to its mark with no more keys" {
  run_as_written()
  Env.arguments = ["--seed", "3"]
  Stdin.after(1s, "1\rr")
  Stdin.after(4s, "qy")
  expect main() == 0 and Stdout.out.contains("A 11.4  C 3.38  D 3.38")
}

test "a question that's declined in a replay leaves the score to be printed" {
  run_as_written()
  Env.arguments = ["--seed", "3"]
  Stdin.after(1s, "3.38\rr")
  for at, key in ["q", "\x1b", "q", "y"] { Stdin.after(4s + 1s * at, key) }
  expect main() == 0
  expect Stdout.out.ends_with("Reading 1/1   Decimal 1/1\n{average} single problems 0:01\n")
}

test "a q that's typed before the first screen asks too" {
  run_as_written()
  Env.arguments = ["--seed", "3"]
  Stdin.after(0s, "q")
  Stdin.after(1s, "n3.38\rqy")
  expect main() == 0
  expect Stdout.out.ends_with("Reading 1/1   Decimal 1/1\n{average} single problems 0:00\n")
}

test "Ctrl-C quits at once, even at the question, and isn't a success" {
  run_as_written()
  Stdin.after(1s, each("\x03", "q\x03"))
  expect main() == 130
}

test "the terminal is put back after SIGTERM" {
  run_as_written()  // If the signal were lost, the program would rightly keep running.
  Signals.after(1s, :term)
  _ = main()
  expect Terminal.mode is :normal and Signals.exit_signal == :term
}

test "with no terminal, the program says so and fails" {
  Terminal.attached = false
  expect main() == 1 and Log.lines.any(line => line.contains("can't use the terminal"))
}

test "a seed that isn't an integer is refused, with no need of a terminal" {
  Terminal.attached = false
  Env.arguments = ["--seed", "x"]
  expect main() == 2 and Stdout.out.is_empty()
  expect Log.lines == ["slide-rule: --seed has to be an integer (see --help)"]
}

test "--help lists the options, with no need of a terminal" {
  Terminal.attached = false
  Env.arguments = ["--help"]
  tasks.each_index(1, _ => { _ = main() })  // It quits, which would end the test too.
  expect tasks.Exit.quit.calls.map(call => call.args.code) == [0]
  expect Stdout.out.contains("--seed N") and Stdout.out.contains("--chains")
}
