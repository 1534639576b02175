fn with_lines(node_text: Str, lines: Str) -> Text { set_all(node_text, of_node(lines)) }

test "a property replaces the first line of its name, and the others go" {
  expect with_lines("/a\r\n\tx = 1\r\n\txy\r\n// x\n\tx = 2 // old\r\n", "    x=3 // new\n")
    == "/a\r\n    x=3 // new\n\txy\r\n// x\n"
}

test "a new property goes after the last one, or else after the path" {
  expect with_lines("/a\nx\n// 1\ny\n// 2\n\n", "z\nw\n") == "/a\nx\n// 1\ny\nz\nw\n// 2\n\n"
  expect with_lines("/a // 1\n// 2\n", "z\n") == "/a // 1\nz\n// 2\n"
}

test "of two properties with one name, the later takes the earlier's place" {
  expect with_lines("/a\n", "x = 1\ny\nx = 2\n") == "/a\nx = 2\ny\n"
}

test "the last property is the last of those that are left by then" {
  node_text = "/a\nx = 1\n// 1\nx = 2\n// 2\n"
  expect with_lines(node_text, "x = 3\ny\n") == "/a\nx = 3\ny\n// 1\n// 2\n"
  expect with_lines(node_text, "y\nx = 3\n") == "/a\nx = 3\n// 1\ny\n// 2\n"
}

test "a line that isn't a property is left out" {
  expect with_lines("/a\n", "/a // again\n\n// x\n") == "/a\n"
}

test is_disabled {
  "/a\n  status = \"disabled\"\n  reg = 1\n// end\n" => true
  "/a\r\n\tstatus=\"disabled\"// off\r\n"            => true
  "/a\n\rstatus\t=\r \"disabled\" \r\n"              => true
  "/a\nstatus = \"okay\"\nstatus = \"disabled\"\n"   => true
  "/a\nstatus = \"disabled\"\nstatus-led = 1\n"      => true
  "/a\nstatus = \"disabled\"\nstatus = \"okay\"\n"   => false
  "/a\nstatus = \"disabled\"\nstatus // = \"disabled\"\n" => false
  "/a\nstatus = \"Disabled\"\n"                      => false
  "/a\nstatus = \"disabled \"\n"                     => false
  "/a\nstatus = \"disabled\"\"\"\n"                  => false
  "/a\nstatus = \"disabled\" 1\n"                    => false
  "/a\nstatus = \"okay\" \"disabled\"\n"             => false
  "/a\nstatus = \"fail\"  // not \"disabled\"\n"     => false
  "/a\nlink-status = \"disabled\"\n"                 => false
  "/a\n// status = \"disabled\"\n"                   => false
  "/status\n"                                        => false
}
