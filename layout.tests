test is_axis_name {
  "python"     => true
  "sql-server" => true
  "node.js"    => true
  "c++"        => true
  ""           => false
  "../python"  => false
  `..\python`  => false
  "python\n"   => false
}
