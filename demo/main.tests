import system { FakeEnv, FakeLog, FakeStdout }

// Returns the exit code and the lines that were printed.
fn run(arguments: List<Text>) -> (u8, List<Text>) {
  var stdout = FakeStdout.new()
  code = with Console = edit stdout, Log = FakeLog.new(), Env = FakeEnv { arguments } { main() }
  (code, stdout.out.utf8_lossy().lines().map(line => copy line))
}

test "fish oil is suggested for Raynaud's disease before any paper has both" {
  (code, lines) = run([])
  expect code == 0
  expect lines[2] == "Fish Oils: score 10385, from 5 bridges"
  expect lines[12] == "  confirmed by demo-21 (1989-02-01) A trial of fish oil in Raynaud's disease"
  expect lines.last() == "Later papers confirmed 1 of 3."
}

test "another term can be passed, if some paper has it" {
  expect run(["Migraine"]).1[2] == "Magnesium: score 10970, from 5 bridges"
  expect run(["Unicorns"]) == (1, [])
}
