// How the name of a person, a round or a puzzle is drawn. It's text and not markup, so that it can
// go in a sentence, a question or a title alike.
import unicode

const isolate = '\u{2068}'  // What follows takes the direction of its own first letter.
const end_isolate = '\u{2069}'
const zero_width_space = "\u{200b}"

// A name that can wrap, and can't change the order or the direction of anything around it. Most are
// returned as they are.
pub fn contained(name: Str) -> Text {
  text = breakable(name)
  if text.chars.any(c => has_say_in_direction(c)) { isolated(text) } else { text }
}

// A browser never breaks a line inside what Unicode counts as one letter, and that can be a whole
// name, such as 50 joined emoji.
fn breakable(name: Str) -> Text {
  var text = ""
  for letter in unicode.graphemes(name) {
    if is_overlong(letter) {
      for c in letter.chars { text.add("{c}{zero_width_space}") }
    } else {
      text.add(letter)
    }
  }

  text
}

// Eight parts are enough for any emoji or everyday syllable, and fit across a phone in a heading.
// The characters that make up an emoji's joints take no room.
fn is_overlong(letter: Str) -> Bool {
  letter.chars.list().count(c => c is not '\u{200d}' | '\u{fe0f}') > 8
}

// Unicode's blocks for right-to-left scripts, and the characters that steer direction.
fn has_say_in_direction(c: Char) -> Bool {
  c is '\u{590}'..='\u{8ff}' | '\u{fb1d}'..='\u{fdff}' | '\u{fe70}'..='\u{feff}'
    or c is '\u{10800}'..='\u{10fff}' | '\u{1e800}'..='\u{1efff}'
    or c is '\u{200f}' | '\u{202a}'..='\u{202e}' | '\u{2066}'..='\u{2069}'
}

// A name could get out of its isolate, as it could out of a <bdi>, by ending it early, by leaving
// one of its own open to take that end, or by starting a new paragraph.
fn isolated(name: Str) -> Text {
  var text: Text = "{isolate}", depth = 0
  for c in name.chars {
    if c == end_isolate {
      if depth == 0 { continue }
      depth -= 1
    }

    if c is '\u{2066}'..='\u{2068}' { depth += 1 }
    text.push_char(if ends_paragraph(c) { ' ' } else { c })
  }

  text + "{end_isolate}".repeat(depth + 1)
}

// Only the last of these can be in a new name.
fn ends_paragraph(c: Char) -> Bool {
  c is '\n' | '\r' | '\u{1c}'..='\u{1e}' | '\u{85}' | '\u{2029}'
}
