// main.stet is README.md's first example.

import system { FakeLog, FakeStdout }

const readme: [u8] = embed "../README.md"
const program: [u8] = embed "main.stet"

fn output() -> List<u8> {
  var stdout = FakeStdout.new()
  with Console = edit stdout, Log = FakeLog.new() { expect main() == 0 }
  stdout.out
}

test "README.md shows the example's program and its output" {
  as_a_user_writes_it = program.replace("import pushdown", "import local/pushdown")
  expect readme.contains(concat(["```stet\n", as_a_user_writes_it, "```\n"]))
  expect readme.contains(concat(["```text\n", output(), "```\n"]))
}

test "the example shows a customer no book's cost" {
  records = output().utf8_lossy().lines().filter(line => line.starts_with("\{"))
  expect records.size == 2 and not records.any(line => line.contains("cost"))
}
