// What the files in a folder of version lists are called.

part specs/layout

import unicode
import ./characters { is_hidden }

pub const table_path = "end-of-life.csv"

pub fn list_path(axis: Str) -> Text { "{axis}.txt" }

// An axis's name becomes part of its file's name, so one with a slash would pick another folder. A
// row with something unseen in its axis would look right, and yet not match its list.
pub fn is_axis_name(name: Str) -> Bool {
  claim result == is_axis_name_spec(name)

  not name.is_empty()
    and name[0] != ' '
    and name[name.size - 1] != ' '
    and name.bytes.all(byte => byte is not '/' | '\\' | 0..=31 | 127)
    and not name.char_list().any(is_hidden)
}
