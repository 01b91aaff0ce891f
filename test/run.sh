#!/bin/sh
# Tests the built program, $PROGRAM. It runs in an empty folder.
set -e
example=$(dirname "$0")/../example

printf '1\t1\t1,500\n' > en.tsv
printf '1\t1\t1 500\n' > fr.tsv
"$PROGRAM" -c "$example/conventions.json" -o table.tsv en.tsv fr.tsv
test "$(tail -n 1 table.tsv)" = "$(printf '1\t1\t1\t1,500\t1\t1\t1 500')"

# A link to an input isn't a way to overwrite it.
ln -s fr.tsv link.tsv
code=0
"$PROGRAM" -c "$example/conventions.json" -o link.tsv en.tsv fr.tsv 2> errors || code=$?
test $code = 2
grep -q 'would overwrite' errors

# The example in README.md has one finding of each kind.
code=0
"$PROGRAM" -c "$example/conventions.json" -o table.tsv \
  "$example/en.tsv" "$example/fr.tsv" "$example/ru.tsv" > findings.txt || code=$?
test $code = 1
diff "$example/findings.txt" findings.txt
