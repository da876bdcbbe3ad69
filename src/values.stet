// The values that a record can hold, and how they compare.

import json { Json }

pub type Kind = bool | int | float | text | time

// NaN has no place in an order, and sources disagree about it and the infinities.
pub type Finite = F64 where it.is_finite()

pub type Value = bool(Bool) | int(Int) | float(Finite) | text(Text) | time(Moment)

// This lets a service write a position.
pub Value is Json

// A browser holds each JSON number as a double, which rounds an int beyond this in either
// direction.
const max_safe_int = 9_007_199_254_740_991

// So such an int is written as text. That has a case of its own, since Stet's binary format writes
// this type too, and the ints that a service has saved in it have to stay readable.
pub type WrittenValue =
  | bool(Bool)
  | int(Int)
  | big_int(Text)
  | float(Finite)
  | text(Text)
  | time(Moment)

pub Value is StandIn {
  is_lossless = true
  rejection = "must be a whole number that fits in 64 bits"

  fn stand_in(self) -> WrittenValue {
    match self {
      :bool(truth) => :bool(truth)
      :int(n) => if -max_safe_int <= n <= max_safe_int { :int(n) } else { :big_int("{n}") }
      :float(number) => :float(number)
      :text(text) => :text(text)
      :time(moment) => :time(moment)
    }
  }

  fn from_stand_in(take written: WrittenValue) -> Value? {
    match take written {
      :bool(truth) => :bool(truth)
      :int(n) => :int(n)
      :big_int(digits) => :int(try digits.to_int())
      :float(number) => :float(number)
      :text(text) => :text(text)
      :time(moment) => :time(moment)
    }
  }
}

// A value is missing if the record has no entry for its field.
pub type Record = Map<Text, Value>

pub fn Value.kind(self) -> Kind {
  claim (result == :bool) == (self is :bool(_))
  claim (result == :int) == (self is :int(_))
  claim (result == :float) == (self is :float(_))
  claim (result == :text) == (self is :text(_))
  claim (result == :time) == (self is :time(_))

  match self {
    :bool(_) => :bool
    :int(_) => :int
    :float(_) => :float
    :text(_) => :text
    :time(_) => :time
  }
}

// Values of different kinds are never less than each other. Texts compare by their bytes.
pub fn Value.is_less(self, other: Value) -> Bool {
  // What a filter and a sort mean is defined by this function, so it needs a claim of its own.
  claim result == match (self, other) {
    (:bool(false), :bool(true)) => true
    (:int(a), :int(b)) => a < b
    (:float(a), :float(b)) => a < b
    (:text(a), :text(b)) => a.bytes < b.bytes
    (:time(a), :time(b)) => a.micros() < b.micros()
    else => false
  }

  match self {
    :bool(a) => other is :bool(b) and not a and b
    :int(a) => other is :int(b) and a < b
    :float(a) => other is :float(b) and a < b
    :text(a) => other is :text(b) and a < b
    :time(a) => other is :time(b) and a < b
  }
}

pub proof fn each_kind_is_ordered(a: Value, b: Value, c: Value) {
  claim if a.kind() == b.kind() { a.is_less(b) or a == b or b.is_less(a) }
  claim if a.is_less(b) { a.kind() == b.kind() and a != b and not b.is_less(a) }
  claim if a.is_less(b) and b.is_less(c) { a.is_less(c) }
  claim if a == b {
    a.is_less(c) == b.is_less(c) and c.is_less(a) == c.is_less(b)
  }
}
