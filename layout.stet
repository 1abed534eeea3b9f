// What the files in a folder of version lists are called.

import unicode
import ./characters { is_hidden }

pub const table_path = "end-of-life.csv"

pub fn list_path(axis: Str) -> Text { "{axis}.txt" }

// An axis's name becomes part of its file's name, so one with a slash would pick another folder. A
// row with something unseen in its axis would look right, and yet not match its list.
pub fn is_axis_name(name: Str) -> Bool {
  claim result == is_axis_name_spec(name)

  not name.is_empty()
    and name[0] != ' '
    and name[name.size - 1] != ' '
    and name.bytes.all(byte => byte is not '/' | '\\' | 0..=31 | 127)
    and not name.char_list().any(is_hidden)
}

// The same rule, for claims.
pub spec fn is_axis_name_spec(name: [u8]) -> Bool {
  name.size > 0
    and (every at, byte in name {
      (byte > ' ' or (byte == ' ' and 0 < at < name.size - 1))
        and byte != 0x7f
        and byte != '/'
        and byte != '\\'
    })
    and every code in utf8_chars(name) {
      code == 0x20 or not (is_blank_char(code) or unicode.is_default_ignorable_spec(code))
    }
}
