// Each row has the ways of typing one letter.
const spellings: List<List<Text>> = [
  ["p", "P", "ｐ", "Ｐ"],
  ["2", "２"],
  ["-", "－"],
  ["ー", "ｰ"],
  ["カ", "ｶ"],
  ["ガ", "ｶﾞ"],
  ["フ", "ﾌ"],
  ["ブ", "ﾌﾞ"],
  ["プ", "ﾌﾟ"],
  ["ヴ", "ｳﾞ"],
  ["ツ", "ﾂ"],
  ["ッ", "ｯ"],
  ["か"],
  ["②"],
  ["板"],
]

type Letter = Int where 0 <= it < 15
data Stroke { letter: Letter, spelling: u8 }

fn typed(strokes: [Stroke]) -> Text {
  strokes.map(it => spellings[it.letter][Int(it.spelling) % spellings[it.letter].size]).join("")
}

fn contains(text: Str, search: Str) -> Bool { search_key(text).contains(search_key(search)) }

test "two letters match just when they differ only in case or width" {
  for i, row in spellings {
    for j, other_row in spellings {
      for one in row {
        expect other_row.all(
          other => (key_ignoring_width(one) == key_ignoring_width(other)) == (i == j)
        )
        expect other_row.all(other => contains(one, other) == (i == j))
      }
    }
  }
}

test "texts match by their letters, however each was typed" (
  text: List<Stroke>,
  other: List<Stroke>,
) {
  retyped = text.map(it => Stroke { ..it, spelling: it.spelling +% 1 })
  expect key_ignoring_width(typed(text)) == key_ignoring_width(typed(retyped))
  expect contains(typed(other + text + other), typed(retyped))

  (letters, wanted) = (text.map(it => it.letter), other.map(it => it.letter))
  expect (key_ignoring_width(typed(text)) == key_ignoring_width(typed(other)))
    == (letters == wanted)
  expect contains(typed(text), typed(other)) == List
    .filled_by(letters.size + 1, i => i)
    .any(i => letters[i..min(i + wanted.size, letters.size)] == wanted)
}

expect key_ignoring_width("Line\u{3000}2") == key_ignoring_width("line 2")
expect contains("Café rota", "CAFE") and key_ignoring_width("Café") != key_ignoring_width("Cafe")
