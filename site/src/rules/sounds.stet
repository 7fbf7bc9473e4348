// The sounds that the page's words begin with, in British English. `hint` is the nearest Ukrainian
// sound, for a pupil who can't read the phonetic symbol.
pub table Sound | symbol: Str | hint: Str | is_vowel: Bool {
  as_in_apple   | "æ"         | "е"       | true
  as_in_about   | "ə"         | "е"       | true
  as_in_egg     | "e"         | "е"       | true
  as_in_eat     | "iː"        | "і"       | true
  as_in_ink     | "ɪ"         | "і"       | true
  as_in_ice     | "aɪ"        | "ай"      | true
  as_in_on      | "ɒ"         | "о"       | true
  as_in_old     | "əʊ"        | "оу"      | true
  as_in_oil     | "ɔɪ"        | "ой"      | true
  as_in_owl     | "aʊ"        | "ау"      | true
  as_in_up      | "ʌ"         | "а"       | true
  b             | "b"         | "б"       | false
  ch            | "tʃ"        | "ч"       | false
  d             | "d"         | "д"       | false
  f             | "f"         | "ф"       | false
  g             | "ɡ"         | "ґ"       | false
  h             | "h"         | "х"       | false
  j             | "dʒ"        | "дж"      | false
  k             | "k"         | "к"       | false
  l             | "l"         | "л"       | false
  m             | "m"         | "м"       | false
  n             | "n"         | "н"       | false
  p             | "p"         | "п"       | false
  r             | "r"         | "р"       | false
  s             | "s"         | "с"       | false
  t             | "t"         | "т"       | false
  w             | "w"         | "в"       | false
  y             | "j"         | "й"       | false
}
