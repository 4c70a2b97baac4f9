import ./samples { family_of }

// Whether a mark under one name goes to the child who's born under the other.
fn is_one_child(born_as: Str, marked_as: Str) -> Bool {
  family_of("{born_as}, 2015-06-01, born\n{marked_as}, 2020-06-01, 110").set_aside.is_empty()
}

test "every letter matches its other cases" {
  for code in 0..0x20000 {
    letter = "{Char.of(u32(code)) else continue}"
    for other in [unicode.upper(letter), unicode.lower(letter), unicode.lower_simple(letter)] {
      if other != letter { expect is_one_child(letter, other) }
    }
  }
}

// Each row has the ways to write one letter, and no two rows are the same letter.
const spellings: List<List<Str>> = [
  ["i", "I", "ı", "İ", "I\u{307}", "i\u{307}"],
  ["í", "Í", "ı\u{301}", "İ\u{301}"],
  ["ị", "Ị", "ı\u{323}", "İ\u{323}"],
  ["ï", "Ï"],
  ["s", "S"],
  ["ş", "Ş", "S\u{327}"],
  ["z", "Z"],
  ["ż", "Ż", "z\u{307}"],
]

type Letter = Int where 0 <= it < spellings.size

// For each letter of a name, how it's written in the `born` line and in the mark.
type TwoSpellings = List<(Letter, u8, u8)> where 1 <= it.size <= 5

fn spelled(letter: Letter, way: u8) -> Str { spellings[letter][Int(way) % spellings[letter].size] }

test "names match just if their letters do, however each is written" (
  name: TwoSpellings,
  other: Letter,
) {
  born_as = name.map(((letter, way, _)) => spelled(letter, way)).join("")
  for changed in 0..name.size {
    marked_as = List.filled_by(name.size, at => {
      spelled(if at == changed { other } else { name[at].0 }, name[at].2)
    })

    expect is_one_child(born_as, marked_as.join("")) == (other == name[changed].0)
  }
}
