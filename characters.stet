// Characters that make a text look like one that it isn't.

import unicode

// Whether the character shows as nothing, or passes for a plain space.
pub fn is_hidden(char: Char) -> Bool {
  char != ' ' and (char.is_space() or unicode.is_default_ignorable(char))
}
