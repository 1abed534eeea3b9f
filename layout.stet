// What the files in a folder of version lists are called.

pub const table_path = "end-of-life.csv"

pub fn list_path(axis: Str) -> Text { "{axis}.txt" }

// An axis's name becomes part of its file's name, so one with a slash would pick another folder.
pub fn is_axis_name(name: Str) -> Bool {
  not name.is_empty() and name.bytes.all(byte => byte is not '/' | '\\' | 0..=31 | 127)
}
