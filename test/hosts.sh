#!/bin/sh
# Builds the package for Python, and runs the tests that call it from there.
set -eu

rm -rf dist/python dist/site-packages
stet build --lib python gridlines.stet -o dist/python
python3 -m zipfile -e dist/python/*.whl dist/site-packages
PYTHONPATH=dist/site-packages python3 -B -m unittest discover -s hosts/python
