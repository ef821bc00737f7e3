// Each row has the ways of typing one letter.
const spellings: List<List<Text>> = [
  ["p", "P", "ｐ", "Ｐ"],
  ["2", "２"],
  ["-", "－"],
  ["ー", "ｰ"],
  ["カ", "ｶ"],
  ["ガ", "ｶﾞ"],
  ["フ", "ﾌ"],
  ["ブ", "ﾌﾞ"],
  ["プ", "ﾌﾟ"],
  ["ヴ", "ｳﾞ"],
  ["ツ", "ﾂ"],
  ["ッ", "ｯ"],
  ["か"],
  ["②"],
  ["板"],
]

type Letter = Int where 0 <= it < 15
data Stroke { letter: Letter, spelling: u8 }

fn typed(strokes: [Stroke]) -> Text {
  strokes.map(it => spellings[it.letter][Int(it.spelling) % spellings[it.letter].size]).join("")
}

fn contains(text: Str, search: Str) -> Bool { search_key(text).contains(search_key(search)) }

test "two letters match just when they differ only in case or width" {
  for i, row in spellings {
    for j, other_row in spellings {
      for one in row {
        expect other_row.all(other => (name_key(one) == name_key(other)) == (i == j))
        expect other_row.all(other => contains(one, other) == (i == j))
      }
    }
  }
}

test "texts match by their letters, however each was typed" (
  text: List<Stroke>,
  other: List<Stroke>,
) {
  retyped = text.map(it => Stroke { ..it, spelling: it.spelling +% 1 })
  expect name_key(typed(text)) == name_key(typed(retyped))
  expect contains(typed(other + text + other), typed(retyped))

  (letters, wanted) = (text.map(it => it.letter), other.map(it => it.letter))
  expect (name_key(typed(text)) == name_key(typed(other))) == (letters == wanted)
  expect contains(typed(text), typed(other)) == List
    .filled_by(letters.size + 1, i => i)
    .any(i => letters[i..min(i + wanted.size, letters.size)] == wanted)
}

expect name_key("Line\u{3000}2") == name_key("line 2")
expect contains("Café rota", "CAFE") and name_key("Café") != name_key("Cafe")
