// The proofs say that whatever is found to follow does follow. These tests say that it's found.

import ../tests/model
import ../tests/samples

fn on_x(test: Test) -> Condition { Condition { field: "x", test } }

// Judges by trying each of the values.
fn follows_in(values: [Value], a: Test, b: Test) -> Bool {
  records = values.map(value => Record.of_pairs([("x", value)])) + [Record()]
  records.all(record => {
    not model.is_selected(:field("x", a), record) or model.is_selected(:field("x", b), record)
  })
}

test "every comparison that follows from a test of a float is found" {
  floats = [0.5, 1.0, 1.5, 2.0, 2.5, 3.0, 3.5].map(x => Value.float(x))
  given = each(samples.tests_with(floats[3], [floats[3], floats[5]]))
  operand = each(floats[1], floats[3], floats[5])
  for other in samples.tests_with(operand, []) {
    if other is :one_of(_) | :not_one_of(_) { continue }
    expect implies(on_x(given), on_x(other)) == follows_in(floats, given, other)
  }
}

test "a prefix's bounds and parts are found to follow from it" {
  consequence = each(
    Test.starts_with("b"),
    Test.contains("b"),
    Test.at_least(:text("b")),
    Test.greater(:text("b")),
    Test.less(:text("c")),
    Test.at_most(:text("c")),
    Test.not_equal(:text("b")),
  )

  expect implies(on_x(:starts_with("bb")), on_x(consequence))
}

test "a text without some part is found to differ from any text that starts with that part" {
  consequence = each(Test.not_equal(:text("ba")), Test.not_starts_with("ba"))
  expect implies(on_x(:not_contains("b")), on_x(consequence))
}
