import ./odd_listings

test classify {
  "/"                       => :node("/")
  "\r\t /soc/a@1 // /b\r\n" => :node("/soc/a@1")
  "  #size-cells=1\n"       => :property("#size-cells")
  "linux,phandle\r= 1"      => :property("linux,phandle")
  "dma-coherent// a = 1\n"  => :property("dma-coherent")
  "  // /a\n"               => :other
  " \r\n"                   => :other
  ""                        => :other
}

test "a line ends only at LF, and keeps its ending" {
  expect lines("a\r\n\nb\rc") == ["a\r\n", "\n", "b\rc"]
  expect lines("a\n") == ["a\n"]
}

test "a node's text runs up to the next node's line" {
  text = "// first\n/\n  a\n\n  // /c\n  /b\r\n  c = 1"
  expect nodes(text).map(node => "{node.path}: {node.span.within(text)}")
    == ["/: /\n  a\n\n  // /c\n", "/b:   /b\r\n  c = 1"]
}

test "every node of a listing is found, with no text left between them" (seed: u64, size: u8) {
  text = odd_listings.valid(seed, 1 + size % 16)
  found = nodes(text)
  expect found.size == 1 + size % 16 and found[0].path == "/"
  for n in 1..found.size {
    expect found[n].path.ends_with("/n{n}") and found[n].span.start == found[n - 1].span.end
  }

  expect found[found.size - 1].span.end == text.size
}

test "a node's properties end before the comments and blank lines that follow the last one" {
  own = each("/a\n", " /a // 1\r\n", "/a\n// 1\n\n  x = 1\n  // 2\n\n  y // é\n")
  expect end_of_properties("{own}{each("", "\n", " \r\n  // x = 1\n\n// /b\n")}") == own.size
}
