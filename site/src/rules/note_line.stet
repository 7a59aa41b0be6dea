// Reads one line of a traveler's notes, such as "12.5 Cold spring, 3450 m, tastes of iron".
import unicode
import ./route { Kind, Landmark, Slope, Supply }
import ./units { Reading, Unit, convert, read_distance }

pub type Fault = no_distance | no_name | out_of_order

pub data NoteLine {
  landmark: Landmark,
  // What the line itself says about the road that leads to the landmark.
  slope: Slope? = none,
  // What it names, but neither counts as nor rules out.
  uncounted: List<Supply> = [],
}

spec fn says_just(details: [Text], words: Str) -> Bool {
  details.any(it => it.lower_ascii() == words)
}

spec fn is_heeded(is_offered: Bool, details: [Text], yes: Str, no: Str) -> Bool {
  if says_just(details, no) { not is_offered } else { is_offered or not says_just(details, yes) }
}

// A bare number is in `notes_unit`. The landmark's distance is in `odometer_unit`.
pub fn read_line(line: Str, notes_unit: Unit, odometer_unit: Unit) -> NoteLine {
  // What a detail rules out is never offered, whatever else the line says. Short of that, a detail
  // of just "water" or "shelter" is believed.
  claim if succeeds and split_distance(line) is some((_, _, after_distance)) {
    details = split_parts(after_distance)[1..]
    is_heeded(result.landmark.has_water, details, "water", "no water")
      and is_heeded(result.landmark.has_shelter, details, "shelter", "no shelter")
  }

  (noted, unit, rest) = split_distance(line) else fail Fault.no_distance
  distance =
    Reading.of(convert(noted, unit else notes_unit, odometer_unit)) else fail Fault.no_distance
  parts = split_parts(rest)
  name = parts.first() else fail Fault.no_name

  kind = kind_of(name, parts[1..])
  words_by_part = parts.map(part => words_of(part))
  words = words_by_part.flat_map(it => it)
  is_shut = words.any(word => is_shut_word(word))
  is_dry = words.any(word => is_dry_word(word)) or words_by_part.any(it => says_no(:water, it))
  is_undrinkable = words_by_part.any(it => warns_against_drinking(it))
  is_open_air = words_by_part.any(it => says_no(:shelter, it))
  var note = NoteLine {
    landmark: Landmark {
      name,
      distance,
      kind,
      has_water: usually_has(kind, :water) and not (is_dry or is_undrinkable or is_shut),
      has_shelter: usually_has(kind, :shelter) and not is_open_air and not is_shut,
      ruled_out: Supply.all.filter(supply => rules_out(supply, parts[1..])),
    },
  }

  for i, detail in parts[1..] {
    invariant if says_just(parts[1..][..i], "water") { note.landmark.has_water }
    invariant if says_just(parts[1..][..i], "shelter") { note.landmark.has_shelter }

    note.add_detail(detail)
  }

  if rules_out(:water, parts[1..]) { note.landmark.has_water = false }
  if rules_out(:shelter, parts[1..]) { note.landmark.has_shelter = false }
  for supply in Supply.all {
    is_named = words.any(word => suggests(word, supply))
    is_ruled_out = note.landmark.ruled_out.has(supply)
    if is_named and not is_ruled_out and not note.counts_as(supply) { note.uncounted.push(supply) }
  }

  note
}

fn NoteLine.counts_as(self, supply: Supply) -> Bool {
  match supply {
    :water => @landmark.has_water
    :shelter => @landmark.has_shelter
  }
}

fn rules_out(supply: Supply, details: [Text]) -> Bool {
  details.any(detail => detail.lower_ascii() == "no {supply.name}")
}

// This includes "no shelters" and "no waterpoint".
fn says_no(supply: Supply, words: [Text]) -> Bool {
  " {words.join(" ")}".contains(" no {supply.name}")
}

fn suggests(word: Str, supply: Supply) -> Bool {
  word == supply.name or (kind_named(word) is some(kind) and usually_has(kind, supply))
}

table usually_has(kind: Kind, supply: Supply) -> Bool {
  :spring or :village | :water   => true
  :hut or :village    | :shelter => true
  _                   | _        => false
}

// What a detail says outright overrides whatever was guessed from the name.
fn NoteLine.add_detail(edit self, detail: Str) {
  match detail.lower_ascii() {
    "water" => @landmark.has_water = true
    "shelter" => @landmark.has_shelter = true
    "no water" | "no shelter" => {}  // These overrule the rest, so they're applied last.
    "up" | "uphill" => @slope = :up
    "down" | "downhill" => @slope = :down
    "level" | "flat" => @slope = :level
    else => if read_height(detail) is some(height) {
      @landmark.height = height
    } else if kind_named(detail.lower_ascii()) is some(kind) {
      if kind != @landmark.kind { @landmark.other_kinds.push(kind) }
    } else {
      @landmark.remark.add(if @landmark.remark.is_empty() { "{detail}" } else { ", {detail}" })
    }
  }
}

const number_bytes = ascii_set("0123456789.,")
const separators = ascii_set(" \t,;|:-")
const letters = ascii_set_where(c => c is 'a'..='z' | 'A'..='Z')

// Splits "km 12.5 Bridge" or "~8mi Bridge" into the distance, any unit, and the rest of the line.
fn split_distance(line: Str) -> (Reading, Unit?, Text)? {
  rough = line.trim()
  (unit_before, text) = split_unit(rough.strip_prefix("~") else rough)
  number_size = text.skip(0, number_bytes)
  number = text[..number_size]
  distance = try read_distance(number.strip_suffix(",") else number)
  (unit_after, rest) = split_unit(with_plain_spaces(text[number_size..]).trim())
  (distance, unit_after else unit_before, rest[rest.skip(0, separators)..])
}

// Pasted notes have hard, thin and doubled spaces. A tab is kept, since it parts the details.
fn with_plain_spaces(text: Str) -> Text {
  var plain = "", was_space = false
  for c in text.chars {
    is_space = c.is_space() and c != '\t'
    if not is_space { plain.push_char(c) } else if not was_space { plain.push(' ') }
    was_space = is_space
  }

  plain
}

fn split_unit(text: Str) -> (Unit?, Text) {
  word_size = text.skip(0, letters)

  // The word goes on in a name such as "Miño", but not in "km12".
  if text[word_size..].chars.list().first() is some(next) and not next.is_digit() {
    if unicode.is_word_char(next) or is_apostrophe(next) { return (none, text) }
  }

  rest = text[word_size..].trim()
  match text[..word_size].lower_ascii() {
    "km" => (Unit.kilometer, rest)
    "mi" | "miles" => (Unit.mile, rest)
    else => (none, text)
  }
}

// Commas, semicolons, bars and tabs all part the details, apart from the comma in "3,450 m".
fn split_parts(text: Str) -> List<Text> {
  var parts = List<Text>(), start = 0
  for i in 0..text.size {
    is_in_number = 0 < i < text.size - 1 and text[i - 1].is_digit() and text[i + 1].is_digit()
    if text[i] is ';' | '|' | '\t' or (text[i] == ',' and not is_in_number) {
      parts.push(text[start..i].trim())
      start = i + 1
    }
  }

  parts.push(text[start..].trim())
  parts.filter(part => not part.is_empty())
}

// Reads "3450 m" or "11,300ft" as meters.
fn read_height(detail: Str) -> Int? {
  text = detail.lower_ascii().replace(",", "").replace(" ", "")
  number = try (text.strip_suffix("m") else try text.strip_suffix("ft")).to_int()
  if not (-2_000 <= number <= 30_000) { return none }
  if text.ends_with("ft") { number * 3048 / 10_000 } else { number }
}

// Pasted notes have curly quotes, dashes and hard spaces, and those mustn't hide a word. So any
// punctuation or digit parts the words, except in "don't", which comes out as "dont".
fn words_of(text: Str) -> List<Text> {
  var plain = ""
  for c in text.lower_ascii().chars {
    is_letter = unicode.is_word_char(c) and not c.is_digit()
    plain.push_char(if is_apostrophe(c) { '\'' } else if is_letter { c } else { ' ' })
  }

  plain.replace("don't", "dont").replace("'", " ").words().list().map(word => "{word}")
}

fn is_apostrophe(c: Char) -> Bool {
  c is '\'' | '’' | '‘' | '‛' | 'ʼ' | 'ʻ' | 'ʹ' | '′' | '´' | '`' | '＇'
}

// A detail such as "village" settles the kind. Failing that, the name is searched. "Hot spring
// bridge" is a bridge, because a wrong promise of water is worse than a missing one.
fn kind_of(name: Str, details: [Text]) -> Kind {
  stated = details.filter_map(detail => kind_named(detail.lower_ascii()))
  named = words_of(name).filter_map(word => kind_named(word))
  stated.first()
    else kind_of_whole_name(name.lower_ascii())
    else named.first_where(kind => kind is :bridge | :pass | :junction)
    else named.last()
    else :other
}

// Within a longer name these say too little, as in "Water tower" or "Bus shelter".
table kind_of_whole_name(name: Str) -> Kind? {
  "water"   => :spring
  "shelter" => :hut
  else      => none
}

table kind_named(word: Str) -> Kind? {
  "spring" or "springs" or "well" or "tap" or "fountain" or "pump" => :spring
  "village" or "town" or "hamlet" => :village
  "hut" or "refuge" or "cabin" or "guesthouse" or "inn" or "hostel" => :hut
  "bridge" or "footbridge"        => :bridge
  "pass" or "col" or "summit"     => :pass
  "junction" or "fork" or "crossroads" or "turn" or "turnoff" or "sign" => :junction
  else                            => none
}

fn is_shut_word(word: Str) -> Bool {
  word is "ruin" | "ruins" | "ruined" | "abandoned" | "closed" | "locked" | "broken"
}

fn is_dry_word(word: Str) -> Bool { word is "dry" | "dried" | "frozen" | "salt" | "salty" }

// The words are those of the name or of one detail, so "no shop, good water" isn't a warning.
fn warns_against_drinking(words: [Text]) -> Bool {
  is_denial = words.any(word => word is "no" | "not" | "non" | "dont")
  is_on_water = words.any(word => word is "water" | "drink" | "drinking" | "drinkable" | "potable")
  words.has("undrinkable") or (is_denial and is_on_water)
}
