#!/bin/sh
# Checks that every language can get the text of a tick, a step, a limit and a problem. Python, C,
# Rust and Go print them, and have to agree. The others are only checked for having the calls.
set -eu

out=dist/texts
rm -rf $out
for language in python c rust go js wasm swift kotlin; do
  stet build --lib $language gridlines.stet -o $out/$language
done

print_python() {
  python3 -m zipfile -e $out/python/*.whl $out/site-packages
  PYTHONPATH=$out/site-packages python3 -B hosts/python/texts.py
}

print_c() {
  cc -Wall -Werror -iquote $out/c hosts/c/texts.c $out/c/libgridlines.a -pthread -o $out/c/texts
  $out/c/texts
}

print_rust() {
  mkdir $out/rust/examples
  cp hosts/rust/texts.rs $out/rust/examples
  cargo run --quiet --offline --manifest-path $out/rust/Cargo.toml --example texts
}

print_go() {
  mkdir $out/go/texts
  cp hosts/go/texts.go $out/go/texts
  go run -C $out/go -buildvcs=false ./texts
}

status=0
complain() {
  echo "$1" >&2
  status=1
}

for language in python c rust go; do
  print_$language | diff hosts/texts.txt - || complain "$language prints the wrong text"
done

for type in Number Limit Problem; do
  for language in js wasm; do
    grep -q "toText(self: $type" $out/$language/index.d.ts ||
      complain "$language has no $type.toText"
  done

  for language in swift kotlin; do
    for call in to_text text; do
      grep -q "^call $type.$call" $out/$language/stet_interface.txt ||
        complain "$language has no $type.$call"
    done
  done
done

exit $status
