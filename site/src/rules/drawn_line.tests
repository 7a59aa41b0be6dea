// Lines of notes for tests to draw. Each is built from its words, so a test knows what it says
// without reading it as the page does.

pub table Word | spelled: Str {
  no           | "no"
  not_         | "not"
  non          | "non"
  dont         | "don't"
  water        | "water"
  drink        | "drink"
  drinking     | "drinking"
  drinkable    | "drinkable"
  potable      | "potable"
  undrinkable  | "undrinkable"
  good         | "good"
  // These only look like a warning's words.
  north        | "north"
  noel         | "noël"
  don          | "don"
  seawater     | "seawater"
  shelter      | "shelter"
  spring       | "spring"
  well         | "well"
  village      | "village"
  hut          | "hut"
  bridge       | "bridge"
  dry          | "dry"
  closed       | "closed"
}

pub table Gap | spelled: Str {
  space       | " "
  hyphen      | "-"
  slash       | " / "
  dash        | "—"
  hard_space  | "\u{a0}"
  hard_hyphen | "\u{2011}"
  quote       | " “"
}

pub table Apostrophe | spelled: Str {
  straight           | "'"
  curly              | "’"
  turned             | "‘"
  letter             | "ʼ"
  acute              | "´"
  grave              | "`"
}

pub type Words = List<Word> where 1 <= it.size <= 4

// A name, or one detail.
pub data Phrase {
  words: Words,
  gap: Gap = :space,
  apostrophe: Apostrophe = :straight,
  is_upper: Bool = false,
}

pub fn Phrase.written(self) -> Text {
  text = @words.map(it => it.spelled.replace("'", @apostrophe.spelled)).join(@gap.spelled)
  if @is_upper { text.upper_ascii() } else { text }
}

pub type Details = List<Phrase> where it.size <= 3

pub data DrawnLine { name: Phrase, details: Details }

pub fn DrawnLine.phrases(self) -> List<Phrase> { [@name] + @details }

// All that follows the distance.
pub fn DrawnLine.written(self) -> Text { @phrases().map(it => it.written()).join(", ") }

pub fn DrawnLine.has(self, words: [Word]) -> Bool {
  @phrases().any(phrase => phrase.words.any(word => words.has(word)))
}

// The same line, with a harmless word in place of each of these.
pub fn DrawnLine.without(self, words: [Word]) -> DrawnLine {
  phrases = @phrases().map(phrase => {
    Phrase { ..phrase, words: phrase.words.map(it => if words.has(it) { Word.good } else { it }) }
  })

  DrawnLine { name: phrases[0], details: phrases[1..] }
}

// Whether a detail is just these words.
pub fn DrawnLine.says_just(self, words: [Word]) -> Bool {
  @details.any(it => it.words == words and (it.gap is :space | :hard_space or words.size == 1))
}

pub fn DrawnLine.is_said_to_be_water(self) -> Bool {
  @says_just([:water]) and not @says_just([:no, :water])
}

pub const negations: List<Word> = [:no, :not_, :non, :dont]
pub const drinking_words: List<Word> = [:water, :drink, :drinking, :drinkable, :potable]

pub fn DrawnLine.warns(self) -> Bool {
  @has([:undrinkable]) or @phrases().any(it => {
    it.words.any(word => negations.has(word)) and it.words.any(word => drinking_words.has(word))
  })
}
