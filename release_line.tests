test is_line_pattern {
  "18.*"       => true
  "3.9.*"      => true
  "03.0.10.*"  => true
  "3.9"        => false
  "*"          => false
  ".*"         => false
  "3.9*"       => false
  "3.*.1"      => false
  "3.*.*"      => false
  "3.**"       => false
  "v3.*"       => false
  "pypy3.*"    => false
  "3rc1.*"     => false
  "3-9.*"      => false
  ".3.*"       => false
  "3..*"       => false
  "3..9.*"     => false
  "3. 9.*"     => false
  "\u{ff13}.*" => false
}

fn lines(version: Str) -> Text { lines_of(version).join(" ") }

test lines {
  "8"             => "8"
  "3.9.18"        => "3 3.9 3.9.18"
  "v18.20.4"      => "18 18.20 18.20.4"
  "V3.09"         => "3 3.09"
  "3.9rc1"        => "3 3.9"
  "3.9rc1.2"      => "3 3.9"
  "3.9-slim"      => "3 3.9"
  "3.9-2"         => "3 3.9"
  "3.9.x"         => "3 3.9"
  "3..9"          => "3"
  "23+37"         => "23"
  "1.8.0_392+b08" => "1 1.8 1.8.0"
  "pypy3.9"       => ""
  "vv3"           => ""
  "v.3"           => ""
  "v"             => ""
}
