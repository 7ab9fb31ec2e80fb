#!/bin/sh
# Builds the package for C, Rust and Go, and runs each one's program in hosts/. Like Python's, they
# have to print the texts in hosts/texts.txt. It needs cc, cargo and go.
set -eu

out=dist/c-rust-go-test
rm -rf $out

print_c() {
  cc -Wall -Werror -iquote $out/c hosts/c/texts.c $out/c/libgridlines.a -pthread -o $out/c/texts
  $out/c/texts
}

print_rust() {
  mkdir $out/rust/examples
  cp hosts/rust/texts.rs $out/rust/examples
  cargo run --quiet --offline --manifest-path $out/rust/Cargo.toml --example texts
}

print_go() {
  mkdir $out/go/texts
  cp hosts/go/texts.go $out/go/texts
  go run -C $out/go -buildvcs=false ./texts
}

for language in c rust go; do
  stet build --lib $language gridlines.stet -o $out/$language
  print_$language > $out/$language.txt
  diff -u hosts/texts.txt $out/$language.txt
done
