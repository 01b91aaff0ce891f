#!/bin/sh
# Runs the built program, $PROGRAM, on large inputs.
set -e
conventions=$(dirname "$0")/../example/conventions.json

# Writes table.tsv and findings.txt, and expects there to be findings.
align() {
  code=0
  "$PROGRAM" -c "$conventions" -o table.tsv "$@" > findings.txt || code=$?
  test $code = 1
}

# In 2,000 articles and an annex of 1,500 paragraphs, one omission and one wrong figure are reported.
write_version() {
  awk -v language="$1" -v mark="$2" 'BEGIN {
    for (n = 0; n < 11500; n++) {
      if (language == "fr" && n == 10700) continue
      article = n < 10000 ? "Article " (int(n / 5) + 1) : (language == "fr" ? "Annexe" : "Annex")
      label = n < 10000 ? n % 5 + 1 : n - 9999
      units = (language == "fr" && n == 4321) ? 999 : n % 1000
      printf "%s\t%d\t", article, label
      for (word = 0; word < 5 + n * 7 % 60; word++) printf "word "
      printf "%d%s%03d\n", n % 97 + 1, mark, units
    }
  }' > "$1.tsv"
}

write_version en ','
write_version fr ' '
align en.tsv fr.tsv
printf 'row 4322: figures differ\nrow 10701: missing from fr\n' > expected.txt
grep '^row' findings.txt | diff expected.txt -

# Each version can be cut back out of the table.
tail -n +2 table.tsv | cut -f 2-4 | cmp en.tsv -
tail -n +2 table.tsv | cut -f 5-7 | grep word | cmp fr.tsv -

# When every row has an entry, each sheet has all of its own.
sed 's/word/7 t/; s/,/./; s/^Article/Artículo/; s/^Annex/Anexo/' en.tsv > es.tsv
mkdir queries
align -q queries en.tsv fr.tsv es.tsv
cmp findings.txt queries/en.txt
grep '^row' queries/fr.txt | diff expected.txt -
test "$(grep -c '^row' queries/es.txt)" = 11500

# In one run of 5,000 space-grouped numbers, just the wrong one is reported.
write_run() {
  awk -v mark="$2" -v wrong="$3" 'BEGIN {
    printf "1\t1\t"
    for (n = 1; n <= 5000; n++) printf "%d%s%03d ", n * 37 % 900 + 100, mark, (n == wrong ? 999 : n % 997)
  }' > "$1.tsv"
}

write_run en ',' 0
write_run fr ' ' 2500
align en.tsv fr.tsv
diff - findings.txt <<'END'
row 1: figures differ
  en 1, 1 (line 1): "800,506" [800506]
  fr 1, 1 (line 1): "800 999" [800999]
END

# In one paragraph of 1,000 of the longest ranges, just the one wrong end is reported.
write_ranges() {
  awk -v word="$2" -v wrong="$3" 'BEGIN {
    printf "1\t1\t"
    for (n = 1; n <= 1000; n++) printf "articles %d%s%d; ", 200 * n, word, 200 * n + 100 - (n == wrong)
  }' > "$1.tsv"
}

write_ranges en ' to ' 0
write_ranges fr '-' 500
align en.tsv fr.tsv
diff - findings.txt <<'END'
row 1: cross-references differ
  en 1, 1 (line 1): "articles 100000 to 100100" [article 100100]
  fr 1, 1 (line 1): no counterpart
END

# In one paragraph of 5,000 spelled periods, dates and references, just the wrong one is reported.
write_spelled() {
  awk -v right="$2" -v wrong="$3" 'BEGIN {
    printf "1\t1\t"
    for (n = 1; n <= 5000; n++) printf "%s; ", (n == 2500 ? wrong : right)
  }' > "$1.tsv"
}

english='one of them, under Part II, from 1 to 3 June'
french='selon la deuxième partie, du premier au trois juin'
write_spelled en "$english, for twenty-one days" "$english, for twenty days"
write_spelled fr "$french, vingt et un jours" "$french, vingt et un jours"
align en.tsv fr.tsv
diff - findings.txt <<'END'
row 1: figures differ
  en 1, 1 (line 1): "twenty" [20]
  fr 1, 1 (line 1): "vingt et un" [21]
END
