// What an axis may be called.

part of layout

pub spec fn is_axis_name_spec(name: [u8]) -> Bool {
  name.size > 0
    and (every at, byte in name {
      (byte > ' ' or (byte == ' ' and 0 < at < name.size - 1))
        and byte != 0x7f
        and byte != '/'
        and byte != '\\'
    })
    and every code in utf8_chars(name) {
      code == 0x20 or not (is_blank_char(code) or unicode.is_default_ignorable_spec(code))
    }
}
