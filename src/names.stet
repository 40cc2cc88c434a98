// Finds a person's name inside other text, however either of them is written.
import text_search
import unicode

const titles: List<Text> = ["dr", "prof", "mr", "mrs", "ms", "sir", "dame", "jr", "sr"]

// Too many names have these words for one of them to point to anybody.
const common_words: List<Text> = [
  "and", "the", "of", "collection", "estate", "family", "foundation", "trust", "gallery", "museum",
]

pub type Phrase { words: List<Text>, characters: List<Char> }

pub fn Phrase.new(text: Str) -> Phrase {
  Phrase { words: spaced_words(text), characters: cjk_characters(text) }
}

// Where a script has no spaces, each character counts as a word.
fn spaced_words(text: Str) -> List<Text> {
  var apart = ""
  for letter in unicode.graphemes(text) {
    apart += if letter.chars.any(is_unspaced) { " {unicode.nfkc(letter)} " } else { "{letter}" }
  }

  words(apart)
}

// A phrase names someone if it has their name as it stands, or has all of its parts in any order.
pub fn Phrase.names(self, name: Name) -> Bool {
  if @spells(name.whole) { return true }
  if name.parts.size < 2 { return false }  // or Dr. Light would be found in "Northern Light"

  is_run_together = @spells(name.parts.join("")) or @spells(name.parts.reversed().join(""))
  is_run_together or name.parts.all(part => @spells(part))
}

// Only whole words count, so that Li isn't found in "Light", but ONeil is in "O'Neil".
fn Phrase.spells(self, wanted: Str) -> Bool {
  for start in 0..@words.size {
    var rest = wanted
    for word in @words[start..] {
      rest = rest.strip_prefix(word) else break
      if rest.is_empty() { return true }
    }
  }

  false
}

// Both hold just `letters`, and the parts leave out initials and titles.
pub type Name { whole: Text, parts: List<Text> }

pub fn Name.new(text: Str) -> Name {
  Name { whole: letters(text), parts: parts_of(text).map(part => part.letters) }
}

// Returns the parts of a name that are in any of the phrases, as they're written in the name. It
// leaves out common words and repeats.
pub fn telling_parts(name: Str, phrases: [Phrase]) -> List<Text> {
  var found = Map<Text, Text>()
  for part in parts_of(name) {
    if not is_common(part.written) and phrases.any(phrase => phrase.spells(part.letters)) {
      _ = found.get_or_insert(part.letters, part.written)
    }
  }

  // The records can't say where a family name ends, so each of these characters is a part too.
  for char in cjk_characters(name) {
    is_given = found.any((part, _) => part.contains("{char}"))
    if not is_given and phrases.any(phrase => phrase.characters.has(char)) {
      found["{char}"] = "{char}"
    }
  }

  found.values()
}

type Part { written: Str, letters: Text }

fn parts_of(name: Str) -> List<Part> {
  unicode
    .split_where(name, char => char.is_space() or unicode.is_punctuation_or_symbol(char))
    .map(written => Part { written, letters: letters(written) })
    .filter(part => {
      not part.letters.is_empty() and not is_initial(part.letters) and not titles.has(part.letters)
    })
}

// Returns the words of a text, without case, accents or punctuation.
pub fn words(text: Str) -> List<Text> {
  folded = text_search.fold(text)
  unicode
    .split_where(folded, char => not unicode.is_letter(char) and not unicode.is_digit(char))
    .filter(word => not word.is_empty())
    .map(word => "{word}")
}

fn letters(text: Str) -> Text { spaced_words(text).join("") }

// Accents count here, since Thế is somebody's name.
fn is_common(word: Str) -> Bool { common_words.has(unicode.lower(unicode.nfkc(word))) }

fn is_initial(part: Str) -> Bool { part.char_count() == 1 and not part.chars.any(is_unspaced) }

// This decides where a word may end, so it takes in every script that's written without spaces, and
// all wide characters. Too many do little harm, since a part of a name still has to be there whole.
fn is_unspaced(char: Char) -> Bool {
  unicode.char_width(char) == 2
    or unicode.script(char) is :katakana | :thai | :lao | :khmer | :myanmar
}

// Returns a text's Chinese, Japanese and Korean characters, each in its usual form. Any one of
// these gets a warning by itself, so they're chosen more narrowly than by `is_unspaced`: one of
// them can be a family name, but a Thai letter, a wide Latin letter or a wide comma can't.
fn cjk_characters(text: Str) -> List<Char> {
  unicode.nfkc(text).chars.filter(char => {
    unicode.script(char) is :han | :bopomofo | :hiragana | :katakana | :hangul
      or char is 'ー' | '〆'  // Unicode gives these two letters no script of their own.
  })
}
