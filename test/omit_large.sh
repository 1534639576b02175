#!/bin/sh
# Has $PROGRAM leave the disabled nodes out of large trees of several shapes. Each takes about a
# second at most, so the time limit only catches a slow algorithm.
set -eu

echo '/extra' > overlay

# Each awk program writes the base by `put`, and says there whether the text should be printed.
# It gives `warn` each warning that it expects.
check() {
  : > warnings
  awk 'function put(text, stays) { print text > "base"; if (stays) print text > "expected" }
    function warn(path, what) {
      print "phandles: left out " path ", but a printed node has " what > "warnings"
    }
    BEGIN { off = "\n  status = \"disabled\""; '"$1"'; print "/extra" > "expected" }'
  timeout 30 "$PROGRAM" apply --omit-disabled base overlay > out 2> err
  cmp expected out
  cmp warnings err
}

# 200,000 devices are listed before their 20,000 buses. A third of each are disabled.
check 'for (n = 0; n < 200000; n++) {
    bus = n % 20000
    put("/bus@" bus "/device@" n (n % 3 ? "" : off) "\n  phandle = " n + 1, n % 3 && bus % 3)
    put("// " n, 1)
  }
  for (bus = 0; bus < 20000; bus++) put("/bus@" bus (bus % 3 ? "" : off), bus % 3)'

# Each of 200,000 disabled nodes refers to the one before it, and the root to the middle one.
check 'put("/\n  to = &100000", 1)
  for (n = 1; n <= 200000; n++) {
    put("/n" n off "\n  phandle = " n "\n  to = &" (n > 1 ? n - 1 : 1), n <= 100000)
  }'

# Two paths have 4 million names each, and a string has the one that's left out.
check 'deep = "/a"
  for (n = 0; n < 22; n++) deep = deep deep
  put("/a" off "\n" deep, 0)
  put("/b" deep "\n  alias = \"" deep "\"", 1)
  warn(deep, "its path")'

# 3,000 nodes are each below the last, and the one in the middle is disabled.
check 'for (n = 0; n < 3000; n++) { path = path "/a"; put(path (n == 1500 ? off : ""), n < 1500) }'

# Each of 200,000 disabled nodes has its handle and its path in two printed ones, in reverse order.
check 'for (n = 1; n <= 200000; n++) {
    put("/off" n off "\n  phandle = " n, 0)
    put("/on" n "\n  x = " 200001 - n " \"/off" 200001 - n "\"", 1)
    warn("/off" n, "the number " n)
    warn("/off" n, "its path")
  }
  put("/aliases", 1)
  for (n = 200000; n > 0; n--) put(sprintf("  x = \"/off%d:1\" 0x%x", n, n), 1)'

# No warning is lost if the output's reader stops early, and no output if the warnings' does.
"$PROGRAM" apply --omit-disabled base overlay 2> err | head -n 1 > /dev/null
cmp warnings err
"$PROGRAM" apply --omit-disabled base overlay 2>&1 > out | head -n 1 > /dev/null
cmp expected out
