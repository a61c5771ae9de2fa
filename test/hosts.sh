#!/bin/sh
# Builds the package for Python, and checks what the Python demo prints.
set -e

# A wheel's name changes with the code, so an earlier one wouldn't be replaced.
rm -rf dist/python dist/site-packages
stet build --lib python tidier.stet -o dist/python
python3 -m zipfile -e dist/python/*.whl dist/site-packages
PYTHONPATH=dist/site-packages python3 -B demo/demo.py > dist/demo.txt

diff - dist/demo.txt <<'END'
Ann: We went to a meeting.
0.0 We repetition
0.3 went repetition
0.6 to, repetition
0.9 uh, filler
1.8 to abandoned_start
2.1 the, abandoned_start
2.4 I correction_phrase
2.7 mean, correction_phrase
guess 6 9
Ann: We went to the, I mean, to a meeting.
refused 9 10 overlaps_keep
END
