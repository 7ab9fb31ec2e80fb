#!/bin/sh
# Checks that a caller in C can get the text of a tick, a step, a limit and a problem.
set -eu

out=dist/texts
rm -rf $out
stet build --lib c gridlines.stet -o $out/c
cc -Wall -Werror -iquote $out/c hosts/c/texts.c $out/c/libgridlines.a -pthread -o $out/c/texts
$out/c/texts | diff hosts/texts.txt -
