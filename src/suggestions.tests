import random
import ../tests/model
import ../tests/samples
import ./schemas { Field }

fn schema_of(names: [Text]) -> Schema { Map.of(names, name => (name, Field { kind: :int })) }

fn among(name: Str, fields: List<Text>) -> Text? {
  suggest(name, schema_of(fields), Set.of(fields))
}

test among {
  // Only A to Z are folded, and not the characters on either side of them.
  "AZ", ["az"]                        => "az"
  "az", ["AZ"]                        => "AZ"
  "@", ["`"]                          => none
  "[", ["\{"]                         => none
  "Ö", ["ö"]                          => none
  // It's the client's name that needs three characters, however many bytes it has.
  "abc", ["ab"]                       => "ab"
  "ab", ["abc"]                       => none
  "яя", ["яю"]                        => none
  "a😀b", ["ab😀"]                    => "ab😀"
  // A slip may be at either end, but a swap is only of neighbours.
  "abc", ["xabc"]                     => "xabc"
  "abc", ["abx"]                      => "abx"
  "abc", ["acb"]                      => "acb"
  "abc", ["cba", "bca", "abcde", "a"] => none
  // The same name is preferred, and ties go by the bytes of the name as it's written.
  "abC", ["abb", "abc"]               => "abc"
  "ABC", ["abc", "aBc", "abC"]        => "aBc"
  "abc", ["abb", "Xbc", "ab"]         => "Xbc"
  "", ["a"]                           => none
  "abc", []                           => none
}

test "a suggested field has to be both allowed and in the schema" {
  schema = schema_of(["abc", "abz"])
  expect suggest("ABC", schema, Set.of(["Abc", "abz"])) == "abz"
  expect suggest("ABC", schema, Set.of(["Abc"])) is none
}

fn words_up_to(length: Int, letters: [Text]) -> List<Text> {
  if length == 0 { return [""] }
  shorter = words_up_to(length - 1, letters)
  letters.flat_map(letter => shorter.map(word => letter + word)) + [""]
}

test "every pair of short names is as near as the model says" {
  words = words_up_to(4, ["a", "A", "b", "ß"])
  for name in words {
    for field in words {
      expect among(name, [field]) == model.suggestion(name, [field])
    }
  }
}

fn random_name(edit rng: random.Rng) -> Text {
  letters: List<Text> = ["a", "A", "b", "😀"]
  List.filled_by(rng.below(7), _ => samples.pick(edit rng, letters)).join("")
}

test "the field that's suggested is the model's" (seed: u64) {
  var rng = random.new(seed)
  fields = List.filled_by(rng.below(40), _ => random_name(edit rng))
  allowed = fields.filter(_ => rng.below(4) > 0)
  for _ in 0..10 {
    name = random_name(edit rng)
    expect suggest(name, schema_of(fields), Set.of(allowed)) == model.suggestion(name, allowed)
  }
}
