import system { FakeLog, FakeStdout }

test "the demo shows each search's stages and its books" {
  var stdout = FakeStdout.new()
  with Console = edit stdout, Log = FakeLog.new() { main() }
  expect stdout.out.utf8_lossy().lines() == [
    "Under 20",
    "  store: price at_most(int(19)), by price, first 2",
    "  here:  everything",
    "  found: Emma",
    "  found: Persuasion",
    "Under 20, about the sea",
    "  store: price at_most(int(19)), by price",
    `  here:  title contains("Sea"), first 2`,
    "  found: Toilers of the Sea",
    "  found: The Sea Wolf",
    "By what the shop paid",
    `  refused: can't sort by "cost"`,
    "By price, two at a time",
    "  found: Emma",
    "  found: Persuasion",
    `  next:  [{"int":7},{"text":"Persuasion"}]`,
    "  found: Toilers of the Sea",
    "  found: The Sea Wolf",
    `  next:  [{"int":12},{"text":"The Sea Wolf"}]`,
    "  found: Middlemarch",
    "  found: The Sea-Hawk",
  ]
}
