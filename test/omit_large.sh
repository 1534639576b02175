#!/bin/sh
# Has $PROGRAM leave the disabled nodes out of large trees of several shapes. Each takes about a
# second at most, so the time limit only catches a slow algorithm.
set -eu

echo '/extra' > overlay

# Each awk program writes the base by `put`, and says there whether the text should be printed.
check() {
  awk 'function put(text, stays) { print text > "base"; if (stays) print text > "expected" }
    BEGIN { off = "\n  status = \"disabled\""; '"$1"'; print "/extra" > "expected" }'
  timeout 30 "$PROGRAM" apply --omit-disabled base overlay > out
  cmp expected out
}

# 200,000 devices are listed before their 20,000 buses. A third of each are disabled.
check 'for (n = 0; n < 200000; n++) {
    bus = n % 20000
    put("/bus@" bus "/device@" n (n % 3 ? "" : off) "\n  phandle = " n + 1, n % 3 && bus % 3)
    put("// " n, 1)
  }
  for (bus = 0; bus < 20000; bus++) put("/bus@" bus (bus % 3 ? "" : off), bus % 3)'

# Each of 200,000 disabled nodes refers to the one before it, and the root to the middle one.
check 'put("/\n  to = &100000", 1)
  for (n = 1; n <= 200000; n++) {
    put("/n" n off "\n  phandle = " n "\n  to = &" (n > 1 ? n - 1 : 1), n <= 100000)
  }'

# Two paths have 4 million names each.
check 'deep = "/a"
  for (n = 0; n < 22; n++) deep = deep deep
  put("/a" off "\n" deep, 0)
  put("/b" deep, 1)'

# 3,000 nodes are each below the last, and the one in the middle is disabled.
check 'for (n = 0; n < 3000; n++) { path = path "/a"; put(path (n == 1500 ? off : ""), n < 1500) }'
