#!/bin/sh
# Tests the built program, $PROGRAM. It runs in an empty folder.
set -e
example=$(dirname "$0")/../example

printf '1\t1\t1,500\n' > en.tsv
printf '1\t1\t1 500\n' > fr.tsv
"$PROGRAM" -c "$example/conventions.json" -o table.tsv en.tsv fr.tsv
test "$(tail -n 1 table.tsv)" = "$(printf '1\t1\t1\t1,500\t1\t1\t1 500')"

# A link to an input isn't a way to overwrite it.
ln -s fr.tsv link.tsv
code=0
"$PROGRAM" -c "$example/conventions.json" -o link.tsv en.tsv fr.tsv 2> errors || code=$?
test $code = 2
grep -q 'would overwrite' errors

# The example in README.md has one finding of each kind.
code=0
"$PROGRAM" -c "$example/conventions.json" -o table.tsv \
  "$example/en.tsv" "$example/fr.tsv" "$example/ru.tsv" > findings.txt || code=$?
test $code = 1
diff "$example/findings.txt" findings.txt
sed -n '/^    row /,/^$/s/^    //p' "$example/../README.md" | diff - findings.txt

# Runs the command with sheets in queries/, and expects that exit code.
with_sheets() {
  expected=$1
  shift
  code=0
  "$PROGRAM" -c "$example/conventions.json" -q queries "$@" > findings.txt 2> errors || code=$?
  test $code = "$expected"
}

# A missing folder isn't made.
printf '1\t1\t1 600\n' > fr.tsv
with_sheets 3 -o table.tsv en.tsv fr.tsv
grep -q 'queries/en.txt' errors
test ! -e queries
test ! -s findings.txt

# The table may still go to a pipe.
mkdir queries
with_sheets 1 -o /dev/fd/3 en.tsv fr.tsv 3>&1 | cmp table.tsv -
cmp findings.txt queries/en.txt
cmp findings.txt queries/fr.txt

# A sheet doesn't overwrite an input that's a link to it.
cp fr.tsv queries/fr.txt
ln -s queries/fr.txt linked.fr.tsv
with_sheets 2 -o table.tsv en.tsv linked.fr.tsv
cmp fr.tsv queries/fr.txt

# Nor does it overwrite a table that's written through a link to a file that wasn't there.
rm queries/fr.txt
ln -s queries/fr.txt dangling.tsv
with_sheets 3 -o dangling.tsv en.tsv fr.tsv
cmp table.tsv queries/fr.txt

# A sheet that's a link isn't a way to change the folder's other files.
echo 'Second round.' > queries/note.md
ln -sf note.md queries/fr.txt
with_sheets 3 -o table.tsv en.tsv fr.tsv
grep -q 'queries/fr.txt' errors
test "$(cat queries/note.md)" = 'Second round.'
