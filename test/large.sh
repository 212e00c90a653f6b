#!/bin/sh
# Runs five days with 90,000 farms, 3,000 tankers and 250 analyzers, of which 50 go blind:
# 1. a full day, with no list of silos and no limit on kits;
# 2. one that closes while tankers are still coming;
# 3. one whose silos overflow into spares;
# 4. one whose analyzers run out of kits;
# 5. one in which every silo screens positive.
set -eu

# Runs the program with these arguments, and saves what it prints in the file out. Each day has
# milk that isn't released, so it has to exit with 1.
run_day() {
  code=0
  "$PROGRAM" "$@" > out || code=$?
  [ "$code" = 1 ] || { echo "$*: expected exit code 1, but got $code"; exit 1; }
}

# Exactly the loads with a farm over the limit were rejected, and the rest were released.
expect_totals() {
  tail -n 4 out | tr -d , | awk '{ print $1, $2, $3 }' | diff expected -
}

# 1. Every 97th farm is over the limit. The other days are made from this one.
awk 'BEGIN {
  printf "{\"opens\": \"00:00\", \"closes\": \"23:59\", \"limit\": 4, \"analyzers\": ["
  for (a = 0; a < 250; a++) {
    printf "%s{\"name\": \"A%d\", \"kind\": \"%s\", \"detects\": 0.25, \"minutes\": %d}", \
      (a ? "," : ""), a, (a < 200 ? "quick" : "conclusive"), (a < 200 ? 2 : 10)
  }

  printf "], \"tankers\": ["
  farm = 0
  for (t = 0; t < 3000; t++) {
    printf "%s{\"name\": \"T%d\", \"arrives\": \"%02d:%02d\", \"compartments\": [", \
      (t ? "," : ""), t, t / 180, (t / 3) % 60
    for (c = 0; c < 3; c++) {
      printf "%s{\"silo\": \"S%d\", \"farms\": {", (c ? "," : ""), t / 100
      liters = 0; is_bad = 0
      for (f = 0; f < 10; f++) {
        printf "%s\"F%d\": %d", (f ? "," : ""), farm, 100 + farm * 37 % 2000
        liters += 100 + farm * 37 % 2000
        if (farm++ % 97 == 0) is_bad = 1
      }
      printf "}}"
      if (is_bad) rejected += liters; else released += liters
    }
    printf "]}"
  }

  printf "], \"simulation\": {\"farms\": {"
  for (f = 0; f < farm; f += 97) printf "%s\"F%d\": 5", (f ? "," : ""), f
  printf "}, \"faults\": ["
  for (a = 0; a < 250; a += 5) {
    printf "%s{\"analyzer\": \"A%d\", \"from\": \"%02d:00\", \"reads\": \"low\"}", \
      (a ? "," : ""), a, a % 16
  }
  printf "]}}"

  printf "Released %d L\nRejected %d L\nHeld 0 L\nCollected %d L\n", \
    released, rejected, released + rejected > "expected"
}' > large.json

run_day large.json
grep -q 'FAILS its control' out
expect_totals

# 2. If the lab closes while tankers are still coming, every silo that has milk is still released.
sed 's/"23:59"/"04:50"/' large.json > short.json
run_day --quiet short.json
[ "$(grep -c '^  S[0-9]*: released' out)" = 9 ]
[ "$(grep -c '^  S[0-9]*: empty' out)" = 21 ]

# 3. With a list, and room for a third of each silo's milk, the rest fills some of 300 spares.
awk 'BEGIN {
  printf "{\"silos\": ["
  for (s = 0; s < 330; s++) {
    printf "%s{\"name\": \"S%d\", \"capacity\": %d}", (s ? "," : ""), s, (s < 30 ? 1000000 : 300000)
  }
  printf "],"
}' > listed.json
cut -c 2- large.json >> listed.json
run_day --quiet listed.json
grep -q ', instead of S29$' out
expect_totals
tr -d , < out | awk '$3 == "of" { silos++; if ($1 > $4) over++ } END { exit over || silos <= 30 }'

# 4. With 0 to 249 kits each, the analyzers run out, and the report counts the runs in the log.
awk '{
  for (a = 0; a < 250; a++) sub("\"name\": \"A" a "\"", "&, \"kits\": " a)
  print
}' large.json > kits.json
run_day kits.json
grep -q '^Held loads$' out
awk '
  $3 == "reads" || $5 == "control," { runs[$2 ":"]++ }
  $5 == "used" { analyzers++; if ($2 != runs[$1] + 0 || $2 > $4) wrong++ }
  END { exit wrong || analyzers != 250 }
' out

# 5. If every silo screens positive, so that its farms are traced, the same milk is still released.
silos=$(awk 'BEGIN { for (s = 0; s < 30; s++) printf "%s\"S%d\": 2", (s ? "," : ""), s }')
sed "s/\"simulation\": {/&\"silos\": {$silos}, /" large.json > traced.json
run_day --quiet traced.json
[ "$(grep -c '^    Its sample has at most 2 ' out)" = 30 ]
expect_totals
