// Finds a person's name inside other text, however either of them is written.
import text_search
import unicode

const titles: List<Text> = ["dr", "prof", "mr", "mrs", "ms", "sir", "dame", "jr", "sr"]

pub type Phrase { words: List<Text> }

pub fn Phrase.new(text: Str) -> Phrase {
  // Where a script has no spaces, each character counts as a word.
  var apart = ""
  for letter in unicode.graphemes(text) {
    apart += if letter.chars.any(is_unspaced) { " {unicode.nfkc(letter)} " } else { "{letter}" }
  }

  Phrase { words: words(apart) }
}

// A phrase names someone if it has their name as it stands, or has all of its parts in any order.
pub fn Phrase.names(self, name: Name) -> Bool {
  if @spells(name.whole) { return true }
  if name.parts.size < 2 { return false }  // or Dr. Light would be found in "Northern Light"

  is_run_together = @spells(name.parts.join("")) or @spells(name.parts.reversed().join(""))
  is_run_together or name.parts.all(part => @spells(part))
}

// Only whole words count, so that Li isn't found in "Light", but ONeil is in "O'Neil".
fn Phrase.spells(self, wanted: Str) -> Bool {
  for start in 0..@words.size {
    var rest = wanted
    for word in @words[start..] {
      rest = rest.strip_prefix(word) else break
      if rest.is_empty() { return true }
    }
  }

  false
}

// Both hold just `letters`, and the parts leave out initials and titles.
pub type Name { whole: Text, parts: List<Text> }

pub fn Name.new(text: Str) -> Name {
  parts = unicode
    .split_where(text, char => char.is_space() or unicode.is_punctuation_or_symbol(char))
    .map(part => letters(part))
    .filter(part => not part.is_empty() and not is_initial(part) and not titles.has(part))
  Name { whole: letters(text), parts }
}

// Returns the words of a text, without case, accents or punctuation.
pub fn words(text: Str) -> List<Text> {
  folded = text_search.fold(text)
  unicode
    .split_where(folded, char => not unicode.is_letter(char) and not unicode.is_digit(char))
    .filter(word => not word.is_empty())
    .map(word => "{word}")
}

fn letters(text: Str) -> Text { Phrase(text).words.join("") }

fn is_initial(part: Str) -> Bool { part.char_count() == 1 and not part.chars.any(is_unspaced) }

fn is_unspaced(char: Char) -> Bool {
  unicode.char_width(char) == 2
    or unicode.script(char) is :katakana | :thai | :lao | :khmer | :myanmar
}
