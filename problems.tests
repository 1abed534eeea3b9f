fn message(reason: Reason) -> Text { "{reason}" }

test message {
  :not_utf8                        => "the text isn't UTF-8"
  :lone_carriage_return            => "a line has to end with LF or CR LF, and not with CR alone"
  :invalid_axis_name("")           => `expected an axis name, but found ""`
  :invalid_axis_name("\u{200b}go") => "expected an axis name, but found \"\u{200b}go\", which has the character U+200B"
  :no_versions                     => "the axis is required, but its file lists no versions"
  :invalid_csv(:unclosed_quote)    => "invalid CSV: a quote isn't closed"
  :missing_column("axis")          => "the header has no column named axis"
  :conflicting_date(2)             => "this version has a different date on line 2"
}
