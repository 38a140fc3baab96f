#!/bin/sh
# Tests the built program, $PROGRAM, on a real disk and on a large board. It runs in an empty folder.
set -eu

# Runs a command, saves what it prints in the files out and err, and checks its exit code.
expect_exit() {
  expected_code=$1
  shift
  code=0
  "$@" > out 2> err || code=$?
  if [ "$code" != "$expected_code" ]; then
    echo "$*: expected exit code $expected_code, but got $code: $(cat err)"
    exit 1
  fi
}

expect_text() {
  grep -qF -- "$2" "$1" || { echo "expected '$2' in $1, but got: $(head "$1")"; exit 1; }
}

# An include may leave its folder.
mkdir common products
echo '/ { led: led {}; };' > common/board.dtsi
echo '/include/ "../common/board.dtsi" &led { color = "red"; };' > products/lamp.dts
expect_exit 0 "$PROGRAM" products/lamp.dts
expect_text out 'color = "red";'

echo "/include/ \"$PWD/common/board.dtsi\"" > products/absolute.dts
expect_exit 0 "$PROGRAM" products/absolute.dts
expect_text out 'led: led {'

# A name in brackets keeps its blanks, and may have any letter.
echo '/ { kitchen; };' > 'common/die  küche.dtsi'
echo '# include < die  küche.dtsi >' > products/kitchen.dts
expect_exit 0 "$PROGRAM" -I common products/kitchen.dts
expect_text out 'kitchen;'

# A link doesn't hide a cycle, and an included pipe doesn't hang the program.
echo '/include/ "link.dts"' > loop.dts
ln -s loop.dts link.dts
expect_exit 2 "$PROGRAM" loop.dts
expect_text err 'ends up including itself'

mkfifo pipe
echo '/include/ "pipe"' > piped.dts
expect_exit 2 "$PROGRAM" piped.dts
expect_text err "can't include"

printf '\357\273\277/ { marked; };' > marked.dts
expect_exit 0 "$PROGRAM" marked.dts
expect_text out 'marked;'

expect_exit 2 "$PROGRAM" missing
expect_text err 'no such file or folder'

expect_exit 0 "$PROGRAM" --help
expect_text out usage

# 100,000 devices that touch, on 100 buses above 4 GiB. One layer makes the last two buses collide.
awk 'BEGIN {
  print "/ { #address-cells = <2>; #size-cells = <1>;"
  for (bus = 0; bus < 100; bus++) {
    print "bus" bus " { #address-cells = <1>; #size-cells = <1>;"
    print "ranges = <0 1 " bus * 16000 " 16000>;"
    for (at = 0; at < 1000; at++) print "d" bus "_" at ": d" at " { reg = <" at * 16 " 16>; };"
    print "};"
  }
  print "};"
}' > large.dts
expect_exit 0 "$PROGRAM" large.dts
expect_text out 'Overlaps: none'

# Two of the buses get a reg of their own, with an entry for each half of each of their devices.
awk 'BEGIN {
  for (bus = 0; bus < 2; bus++) {
    print "&{/bus" bus "} { reg = <"
    for (at = 0; at < 2000; at++) print "1 " bus * 16000 + at * 8 " 8"
    print ">; };"
  }
}' > blocks.dts
expect_exit 0 "$PROGRAM" large.dts blocks.dts --allow-nested --only overlaps

echo '&{/bus99} { ranges = <0 1 (99 * 16000 - 1) 16000>; };' > moved.dts
expect_exit 1 "$PROGRAM" large.dts moved.dts --only overlaps
expect_text out 'Overlaps: 1'
expect_text out 'Overlap at 0x100182b7f-0x100182b7f of the processor'

# 100,000 names on each side of an include, which deletes all of them or all but the last.
awk 'BEGIN {
  print "/ {"
  for (at = 0; at < 100000; at++) print "n" at " { ready; };"
  print "/include/ \"deletions.dtsi\""
  for (at = 0; at < 100000; at++) print "n" at " {};"
  print "};"
}' > twice.dts
awk 'BEGIN { for (at = 0; at < 99999; at++) print "/delete-node/ n" at ";" }' > deletions.dtsi
expect_exit 2 "$PROGRAM" twice.dts
expect_text err "twice.dts:200002:1: error: 'n99999' is defined twice in one block"
expect_text err 'twice.dts:100001:1: note: it was first defined here'

echo '/delete-node/ n99999;' >> deletions.dtsi
expect_exit 0 "$PROGRAM" twice.dts

# 100,000 devices, each made by a macro and chosen by a conditional. Only the last two overlap.
awk 'BEGIN {
  print "#define DEVICE(n, size) \\"
  print "  d##n: d@n { reg = <(n * STEP) size>; };"
  print "/ { #address-cells = <1>; #size-cells = <1>;"
  for (at = 0; at < 100000; at++) {
    print "#if " at " == WIDE\nDEVICE(" at ", 17)\n#else\nDEVICE(" at ", STEP)\n#endif"
  }
  print "};"
}' > macros.dts
expect_exit 1 "$PROGRAM" -D STEP=16 -D WIDE=99998 macros.dts --only overlaps
expect_text out 'Overlaps: 1'
expect_text out '/d@99998  macros.dts:499995'
expect_text out '/d@99999  macros.dts:500002'

# The same with a lone CR at the end of each line, and #elifndef for #else.
sed 's/^#else$/#elifndef NO/' macros.dts | tr '\n' '\r' > returns.dts
expect_exit 1 "$PROGRAM" -D STEP=16 -D WIDE=99998 returns.dts --only overlaps
expect_text out 'Overlaps: 1'
expect_text out '/d@99999  returns.dts:500002'

# A skipped line is only looked at once, however many comments and continued lines begin it.
awk 'BEGIN {
  print "/ {};\n#if 0"
  for (at = 0; at < 200000; at++) print "/* c */ \\"
  print "x\n#else, then\n#endif"
}' > skipped.dts
expect_exit 2 "$PROGRAM" skipped.dts
expect_text err 'skipped.dts:200004:1: error: cpp takes this for #else'

# A use may give a million tokens. One that keeps doubling a single token, or keeps a copy of a long
# argument at each level, is stopped too.
awk 'function repeat(text, count,    all) { while (count-- > 0) all = all text; return all }
BEGIN {
  print "#define A" repeat(" 1", 999) "\n#define B" repeat(" A", 1000) > "limits.h"
  print "#define CAT(x) x ## x\n#define TWICE(x) CAT(x)\n#define BOTH(x) #x x" > "limits.h"
  print "/ { p = <B>; };" > "million.dts"
  print repeat("TWICE(", 60) "a" repeat(")", 60) > "doubling.dts"
  print repeat("BOTH(", 10000) repeat(")", 10000) > "copying.dts"
}'
expect_exit 0 "$PROGRAM" limits.h million.dts
for file in doubling.dts copying.dts; do
  expect_exit 2 "$PROGRAM" limits.h "$file"
  expect_text err "$file:1:1: error: this macro's use produces over a million tokens"
done

# A link doesn't get around #pragma once.
printf '#pragma once\n#include "once-link.h"\n/ { once; };\n' > once.h
ln -s once.h once-link.h
expect_exit 0 "$PROGRAM" once.h
expect_text out 'once;'

# --omit-disabled on the large board, with 99,900 devices disabled one by one, and one whole bus.
awk 'BEGIN {
  for (bus = 0; bus < 100; bus++) {
    for (at = 1; at < 1000; at++) print "&d" bus "_" at " { status = \"disabled\"; };"
  }
  print "&{/bus99} { status = \"disabled\"; };"
}' > few.dts
expect_exit 0 "$PROGRAM" --omit-disabled large.dts few.dts --only tree
mv out kept.dts
expect_exit 0 "$PROGRAM" kept.dts --only map
awk '{ print $1, $2 }' out > read_back
expect_exit 0 "$PROGRAM" --omit-disabled large.dts few.dts --only map
awk '{ print $1, $2 }' out | cmp - read_back
[ "$(grep -c 0x out)" = 99 ] || { echo "expected 99 rows, but got: $(head out)"; exit 1; }

echo '/ { aliases { last = &d99_0; }; };' > alias.dts
expect_exit 2 "$PROGRAM" --omit-disabled large.dts few.dts alias.dts
expect_text err 'alias.dts:1:22: error: --omit-disabled deletes the disabled nodes, so &d99_0 refers'
expect_text err 'few.dts:99901:13: note: /bus99/d0 was deleted here'
