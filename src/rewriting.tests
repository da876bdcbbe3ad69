import ../tests/model
import ../tests/samples
import ./conditions { Operator }
import ./sources { Column }

fn translated(test: Test, operators: List<Operator>, has_or: Bool = false) -> Predicate? {
  source = Source { columns: Map.of_pairs([("x", Column { operators })]), has_or }
  translate(Condition { field: "x", test }, source)
}

const a = Value.text("a")
const b = Value.text("b")

expect translated(:equal(a), [:one_of, :at_least, :at_most]) == on("x", :one_of([a]))
expect translated(:equal(a), [:at_least, :at_most]) == both("x", :at_least(a), :at_most(a))
expect translated(:not_equal(:bool(true)), [:equal]) == on("x", :equal(:bool(false)))
expect translated(:not_one_of([a, b]), [:not_equal]) == both("x", :not_equal(a), :not_equal(b))

test "a bool's test can be said with any of the four operators for equality" {
  truth = each(false, true)
  alike: List<Test> = [
    :equal(:bool(truth)),
    :one_of([:bool(truth)]),
    :not_equal(:bool(not truth)),
    :not_one_of([:bool(not truth)]),
  ]

  available = each(alike)
  expect translated(each(alike), [available.operator()]) == on("x", available)
}

test "a comparison is built from two others" {
  expect translated(:less(a), [:at_most, :not_equal]) == both("x", :at_most(a), :not_equal(a))
  expect translated(:greater(a), [:at_least, :not_equal]) == both("x", :at_least(a), :not_equal(a))

  (test, first, second) = each(
    (Test.not_equal(a), Test.less(a), Test.greater(a)),
    (Test.at_most(a), Test.less(a), Test.equal(a)),
    (Test.at_least(a), Test.greater(a), Test.equal(a)),
    (Test.not_starts_with("a"), Test.less(a), Test.at_least(b)),
  )

  operators = [first.operator(), second.operator()]
  expect translated(test, operators, has_or: true) == either("x", first, second)
  expect translated(test, operators) is none
}

test "rewrites are chained, and the shortest chain wins" {
  expect translated(:one_of([:int(5)]), [:less, :greater])
    == both("x", :greater(:int(4)), :less(:int(6)))

  expect translated(:not_equal(:bool(true)), [:equal, :less, :greater], has_or: true)
    == on("x", :equal(:bool(false)))

  // A chain of three would reach `not_one_of`, and its first rewrite is tried first.
  expect translated(:one_of([:bool(true)]), [:not_one_of, :at_least, :at_most])
    == both("x", :at_least(:bool(true)), :at_most(:bool(true)))
}

test "a `one_of` with several values only becomes equalities if the source has `or`" {
  expect translated(:one_of([a, b]), [:equal], has_or: true) == either("x", :equal(a), :equal(b))
  expect translated(:one_of([a, b]), [:equal]) is none
  expect translated(:one_of([a]), [:equal]) == on("x", :equal(a))
}

test "an int's bound moves by one, unless that would overflow" {
  expect translated(:at_most(:int(5)), [:less]) == on("x", :less(:int(6)))
  expect translated(:less(:int(5)), [:at_most]) == on("x", :at_most(:int(4)))
  expect translated(:greater(:int(5)), [:at_least]) == on("x", :at_least(:int(6)))
  expect translated(:equal(:int(5)), [:less, :greater])
    == both("x", :greater(:int(4)), :less(:int(6)))
  expect translated(:at_most(:int(Int.max_value())), [:less]) is none
  expect translated(:at_most(:float(5.0)), [:less]) is none
}

test "a prefix becomes a range" {
  range = [Operator.at_least, :less]
  expect translated(:starts_with("a"), range) == both("x", :at_least(a), :less(b))
  expect translated(:starts_with("é"), range) == both("x", :at_least(:text("é")), :less(:text("ê")))
  expect translated(:starts_with("¿"), range) == both("x", :at_least(:text("¿")), :less(:text("À")))
  expect translated(:starts_with("a\u{7f}"), range)
    == both("x", :at_least(:text("a\u{7f}")), :less(:text("a\u{80}")))
  expect translated(:starts_with(""), range) == on("x", :at_least(:text("")))
  expect translated(:starts_with("a\u{10ffff}"), range) is none
}

test "an empty list is never sent" {
  expect translated(:one_of([]), Operator.all) == :nothing
  expect translated(:not_one_of([]), Operator.all) == on("x", :is_present)
  expect translated(:not_one_of([]), [:not_one_of, :not_equal]) is none
}

test "with any two operators, a translation means what the model says of the original" {
  values = samples.values_for(each("count", "name", "weight", "is_new"))
  operators = [each(Operator.all[..8]), each(Operator.all[..8])]
  records = values.map(value => Record.of_pairs([("x", value)])) + [Record()]
  for value in values {
    for test in samples.tests_with(value, [value, values[1]]) {
      predicate = translated(test, operators, has_or: true) else continue
      expect records.all(
        record => predicate.matches(record) == model.is_selected(:field("x", test), record)
      )
    }
  }
}

// The proofs say that a range is right if there is one. Nothing comes after U+10FFFF.
test "a prefix has a range whatever character it ends with" {
  for code in 0..0x10_FFFF {
    last = Char.of(u32(code)) else continue
    expect range_end("a{last}") is not none
  }
}
