import system { FakeLog, FakeStdout }

const readme: [u8] = embed "../README.md"
const source: [u8] = embed "first.stet"

test "the README's first program is this one, and prints what the README shows" {
  var stdout = FakeStdout.new()
  code = with Console = edit stdout, Log = FakeLog.new() { main() }
  expect code == 0

  // A user imports the package by the name that they gave to `stet add`.
  (_, program) = source.utf8_lossy().cut_text("import ")
  expect program is some(rest) and readme.contains("```stet\nimport local/{rest}```")
  expect readme.contains("```\n{stdout.out.utf8_lossy()}```")
}
