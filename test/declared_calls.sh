#!/bin/sh
# Builds the package for JavaScript, wasm, Swift and Kotlin, and checks that each declares the calls
# for the text of a number, a limit and a problem. It runs none of them, so it needs only stet.
set -eu

out=dist/declared-calls-test
rm -rf $out
for language in js wasm swift kotlin; do
  stet build --lib $language gridlines.stet -o $out/$language
done

status=0
complain() {
  echo "$1" >&2
  status=1
}

for type in Number Limit Problem; do
  for language in js wasm; do
    grep -q "toText(self: $type" $out/$language/index.d.ts ||
      complain "$language has no $type.toText"
  done

  for language in swift kotlin; do
    for call in to_text text; do
      grep -q "^call $type.$call" $out/$language/stet_interface.txt ||
        complain "$language has no $type.$call"
    done
  done
done

exit $status
