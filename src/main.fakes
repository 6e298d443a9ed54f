// Runs the real main on a fake terminal and a fake disk, for main.tests and the tests in runs/.
import sockets { FakeSignals }
import system { FakeDisk, FakeEnv, FakeLog, FakeStdin, FakeStdout }
import unix { FakeTerminal }
import extra/tui
import ./helpers { words_of }

// A test that writes no files of its own has these.
fn disk_with_inputs() -> FakeDisk {
  var disk = FakeDisk.new()
  disk.files["list"] = copy "A\nB\nX\n".bytes
  disk.files["measured"] = copy "A\nB\nC\nD\nE\n".bytes
  disk.files["terms"] =
    copy "[Term]\nid: T:1\nname: repair\n[Term]\nid: T:2\nis_a: T:1\n[Term]\nid: T:3\n".bytes
  disk.files["functions"] = copy "A\tT:2\nB\tT:2\nA\tT:1\nC\tT:1\nX\tT:1\nD\tT:3\nE\tT:3\n".bytes
  disk
}

const command_line = "--list list --measured measured --vocabulary terms --annotations functions"

with Env = FakeEnv { vars: Map(), arguments: command_line.words().map(word => "{word}") },
  Fs, Disk = disk_with_inputs(),
  Log = FakeLog.new(),
  Signals = FakeSignals.new(),
  Stdin = FakeStdin { input: [], stays_open: true },
  Stdout, Console = FakeStdout.new(),
  Terminal = FakeTerminal.new()

pub fn write_file(file: Str, contents: Str) { Fs.files[file] = copy contents.bytes }

pub fn append_to(file: Str, contents: Str) { Fs.files[file].extend(contents) }

pub fn replace_in(file: Str, text: Str, replacement: Str) {
  Fs.files[file] = Fs.files[file].replace(text, replacement)
}

// Gives main these options, besides its four files.
pub fn choose(options: Str) {
  Env.arguments = "{command_line} {options}".words().map(word => "{word}")
}

// Runs main, which has to refuse to start with this exit code, and returns what it says.
pub fn refusal(exit_code: u8 = 1) -> Text {
  run_as_written()
  Stdin.after(1s, "q")  // A run that's wrongly accepted would otherwise never end.
  expect main() == exit_code
  Stdin.scheduled.clear()
  Log.lines.last() else "nothing"
}

// Runs main with these keys, and returns its last screen with one space between words.
pub fn screen_after(keys: Str) -> Text {
  run_as_written()
  if not keys.is_empty() { Stdin.after(1s, keys) }
  Stdin.after(2s, "q")
  expect main() == 0
  words_of(last_screen())
}

// Returns what a terminal showed just before the program gave it back.
pub fn last_screen() -> Text {
  var screen = tui.Pane.new(80, 24, 0)
  (drawn, _) = Stdout.out.cut_bytes("\x1b[?1049l")
  _ = screen.push(drawn)
  screen.frame(0).text()
}

// The rows of the ranking on the last screen, without their bars, or their ranks, which count up.
pub fn ranked_rows() -> List<Text> {
  var rows = List<Text>()
  for line in last_screen().lines() {
    words = words_of(line.strip_prefix("│") else continue)
    (rank, some(row)) = words.cut(' ') else continue
    if rank.to_int() is none { continue }
    rows.push(row)
    expect rank == "{rows.size}"
  }

  rows
}

// The first word of each row.
pub fn ranked_terms() -> Text {
  ranked_rows().filter_map(row => "{try row.trim_prefix("↓").words().first()}").join(" ")
}
