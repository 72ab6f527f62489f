// What a new name for a round, a puzzle or a person has to be like. Older names may be otherwise.
import unicode

// It shows as nothing, though Unicode doesn't call it white space or ignorable.
const blank_braille = '\u{2800}'

pub fn has_visible_character(name: Str) -> Bool {
  name.chars.any(c => not (c.is_space() or c == blank_braille or unicode.is_default_ignorable(c)))
}

pub fn has_control_character(name: Str) -> Bool {
  name.chars.any(c => c is '\u{0}'..='\u{1f}' | '\u{7f}'..='\u{9f}')
}

pub fn is_readable(name: Str) -> Bool {
  has_visible_character(name) and not has_control_character(name)
}
