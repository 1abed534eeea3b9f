test is_axis_name {
  "python"          => true
  "sql-server"      => true
  "node.js"         => true
  "c++"             => true
  ""                => false
  "../python"       => false
  `..\python`       => false
  "python\n"        => false
  "sql server"      => true
  "caf\u{e9}"       => true
  "a\u{1f}"         => false
  "a\u{7f}"         => false
  " go"             => false
  "go "             => false
  "sql\u{a0}server" => false
  "\u{feff}go"      => false
  "g\u{ad}o"        => false
}
