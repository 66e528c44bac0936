#!/bin/sh
# Runs the built program, $PROGRAM, on a large rack and at the ends of each range.
set -eu

# Checks that each of the expected combinations is listed once, that the energy balanced, and that
# the picture is well formed.
check_run() {
  expected=$1
  shift
  "$PROGRAM" "$@" > report
  grep -E '^[0-9a-z./]+ .* (cleared|missed|stalled|overbent)$' report > listing
  test "$(wc -l < listing)" -eq "$expected"
  test "$(awk '{ print $1, $2, $3, $4 }' listing | sort -u | wc -l)" -eq "$expected"
  awk '/^Energy:/ { fits = $(NF - 1) <= $(NF - 5) } END { exit !fits }' report
  python3 -c 'import xml.dom.minidom as dom; dom.parse("vault.svg")'
  if grep -qE 'NaN|inf' vault.svg; then exit 1; fi
  rm vault.svg
}

# The longest pole has 40 grips, and each grip has 28 timings.
check_run $((30 * 40 * 28)) -w 80 -s 9.5 -b 5 $(seq -f '6.50/%g' 10 5 155)

# The longest label comes to that length too. The last pole is the first one again, in metric.
check_run $((10 * 40 * 28)) -w 80 -s 9.5 -b 5 $(seq -f '21ft4in/%glb' 11 121 1102) 6.50/5
test "$(grep -c '^21ft4in/' listing)" -eq $((10 * 40 * 28))

# Every stiffer pole goes higher than this one, so eleven are imagined before the ratings run out.
check_run $((40 * 28)) -w 200 -s 13 -b 1 6.50/5
test "$(awk '$1 ~ /\*$/ { print $1, $2, $3, $4 }' report | sort -u | wc -l)" -eq $((11 * 40 * 28))
grep -q '^13,440 combinations tested' report

for weight in 20 200; do
  for speed in 1 13; do
    for work in 0 10000; do
      check_run $((81 * 28)) -w $weight -s $speed -m $work -b 10 6.50/5 6.50/500 2.60/60
    done
  done
done

# Three choices can add three grips, three swings and three releases, and here two poles as well.
check_run $((2 * 43 * 7 * 10)) -w 80 -s 9.5 -b 5 6.50/60 6.50/90 \
  --show 6.50/60,6.49,0.01,0.81 --show 6.50/5,2.61,0.29,1.39 --show 6.50/500,4.55,0.15,1.05
test "$(grep -c '^Shown: ' report)" -eq 3
