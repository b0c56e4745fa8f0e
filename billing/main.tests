import system { FakeLog, FakeStdout }

const readme: [u8] = embed "../README.md"
const source: [u8] = embed "main.stet"

test "README.md shows this program, as a user would import the package" {
  code = source.utf8_lossy().cut_text("import ").1 else panic("the example has an import")
  expect readme.contains("```stet\nimport local/{code}```")
}

test "README.md shows what this program prints" {
  var stdout = FakeStdout.new()
  code = with Console = edit stdout, Log = FakeLog.new() { main() }
  expect code == 0 and readme.contains("```text\n{stdout.out.utf8_lossy()}```")
}
