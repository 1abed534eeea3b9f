// What the files in a folder of version lists are called.

pub const table_path = "end-of-life.csv"

pub fn list_path(axis: Str) -> Text { "{axis}.txt" }

// An axis's name becomes part of its file's name, so one with a slash would pick another folder.
pub fn is_axis_name(name: Str) -> Bool {
  claim result == is_valid_axis_name(name)

  not name.is_empty() and name.bytes.all(byte => byte is not '/' | '\\' | 0..=31 | 127)
}

// The same rule, for claims.
pub spec fn is_valid_axis_name(name: [u8]) -> Bool {
  name.size > 0 and every byte in name {
    byte >= ' ' and byte != 0x7f and byte != '/' and byte != '\\'
  }
}
