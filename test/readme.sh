#!/bin/sh
# Each program in the README is released as an importer's would be, and prints what the comments on
# its Console.print lines say. A comment's text after a colon is only a remark.
. test/support/importer.sh

# Puts each of the README's blocks in this language in a file, such as sh1 or stet2.
extract() {
  awk -v language="$1" '
    $0 == "```" language { file = language (++count); next }
    /^```/ { file = "" }
    file { print >file }
  ' "$package/README.md"
}

extract stet
for example in stet[0-9]*; do
  cp "$example" src/main.stet
  stet release >report 2>&1 || { cat src/main.stet report; exit 1; }
  out/main >found
  sed -n 's|.*Console.print(.*)  // \([^:]*\).*|\1|p' "$example" | diff - found || { cat "$example"; exit 1; }
done

# Its commands lead from an empty folder to the first program's output, and run the demo.
extract sh
blocks=$PWD
sed 's|PATH/TO/WALLGRID|"$1"|' sh1 >start
mkdir "$work/newcomer"
cd "$work/newcomer"
quietly sh -e "$blocks/start" "$package"
cp "$blocks/stet1" src/main.stet
sh -e "$blocks/sh2" >found
printf 'true\ntrue\n6\n' | diff - found
(cd "$package" && sh -e "$blocks/sh3") >found
grep -q 'A bedroom has 8 edges' found
