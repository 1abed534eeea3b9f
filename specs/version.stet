// What counts as a version. The rest of version.stet's specs are in version_order.stet.

part of version

pub spec fn is_version_spec(text: [u8]) -> Bool {
  text.size > 0 and every at, byte in text {
    byte is '0'..='9' | 'a'..='z' | 'A'..='Z'
      or (0 < at < text.size - 1 and byte is '.' | '-' | '_' | '+')
  }
}
