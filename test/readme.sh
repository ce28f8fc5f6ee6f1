#!/bin/sh
# Each program in the README is released as an importer's would be, and prints what the comments on
# its Console.print lines say. A comment's text after a colon is only a remark.
. test/support/importer.sh

awk '/^```stet/ { file = "example" NR; next } /^```/ { file = "" } file { print >file }' "$package/README.md"
for example in example*; do
  cp "$example" src/main.stet
  grep -q '^fn main' src/main.stet || printf '\nfn main() {}\n' >>src/main.stet
  stet release >report 2>&1 || { cat src/main.stet report; exit 1; }
  out/main >found
  sed -n 's|.*Console.print(.*)  // \([^:]*\).*|\1|p' "$example" | diff - found || { cat "$example"; exit 1; }
done
