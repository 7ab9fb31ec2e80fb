#!/bin/sh
# Builds the package for Python, and runs the tests and the program in hosts/python/. It needs
# python3.
set -eu

out=dist/python-test
rm -rf $out
stet build --lib python gridlines.stet -o $out/wheel
python3 -m zipfile -e $out/wheel/*.whl $out/site-packages
export PYTHONPATH=$out/site-packages

python3 -B -m unittest discover -s hosts/python
python3 -B hosts/python/texts.py > $out/texts.txt
diff -u hosts/texts.txt $out/texts.txt
