#!/bin/sh
# Runs each command on 100,000 warnings, far more than a center sees in its life, with a gap between
# every two of them.
set -eu

cat > roster.json <<'END'
{"sectors": {"west": ["01-00N 103-00E", "01-00N 103-29E", "01-20N 103-29E", "01-20N 103-00E"]},
 "officers": {"tan": ["west"]}}
END

# Every other warning is in the sector.
awk 'BEGIN {
  for (i = 100000; i >= 1; i--) {
    printf "{\"action\":\"announce\",\"number\":\"SG-%d/27\",\"text\":\"Buoy unlit\",", 2 * i
    printf "\"area\":{\"point\":\"01-10N 103-%dE\"}}\n", i % 2 ? 20 : 40
  }
}' > bulletins.jsonl

expect_lines() {
  found=$(grep -c -- "$2" out || true)
  [ "$found" = "$1" ] || { echo "expected $1 lines with '$2', but found $found"; exit 1; }
}

"$PROGRAM" setup roster.json > out
"$PROGRAM" ingest bulletins.jsonl > out
expect_lines 100000 'now in force'
"$PROGRAM" list > out
expect_lines 100000 '^SG-'
"$PROGRAM" brief tan > out
expect_lines 50000 ', in west$'
expect_lines 100000 '^  SG-'
"$PROGRAM" ack tan 1 > out
"$PROGRAM" account SG-2..999999/27 'Odd numbers are not used' > out
expect_lines 99999 'accounted for'
"$PROGRAM" missing > out
expect_lines 1 '^  SG-3/27, SG-5/27, .*, SG-199999/27$'
"$PROGRAM" brief tan > out
expect_lines 1 'No changes in your sectors'
expect_lines 1 '^  SG-'

# A feed in the wrong format is refused whole, twice over.
sed 's/announce/declare/' bulletins.jsonl > wrong.jsonl
code=0
"$PROGRAM" ingest wrong.jsonl wrong.jsonl > /dev/null 2> out || code=$?
[ "$code" = 1 ] || { echo "expected exit code 1, but got $code"; exit 1; }
expect_lines 200000 'not taken in'
"$PROGRAM" brief tan > out
expect_lines 100000 '^    | .*declare'
"$PROGRAM" dismiss 2..9223372036854775807 > out
expect_lines 1 '^Dismissed 99,999 lines.$'
"$PROGRAM" missing > out
expect_lines 1 '^    | .*declare'

# Every warning is amended to run for twelve hours.
sed 's/"announce"/"amend","revision":1,"from":"2027-01-20T06:00Z","until":"2027-01-20T18:00Z"/' \
  bulletins.jsonl > timed.jsonl
"$PROGRAM" --now 2027-01-20T00:00Z ingest timed.jsonl > out
expect_lines 100000 ': amended$'
"$PROGRAM" --now 2027-01-20T00:00Z list > out
expect_lines 100000 ', not yet started$'
"$PROGRAM" --now 2027-01-20T00:00Z brief tan > out
expect_lines 50000 ' starts$'
expect_lines 50000 ' ends$'
"$PROGRAM" --now 2027-01-20T00:00Z ack tan 2 > out
"$PROGRAM" --now 2027-01-20T06:00Z brief tan > out
expect_lines 1 '^== STARTED (50000) ==$'
"$PROGRAM" --now 2027-01-20T18:00Z brief tan > out
expect_lines 1 '^== ENDED (50000) ==$'
"$PROGRAM" --now 2027-01-20T18:00Z ack tan 4 > out
expect_lines 0 'Still to acknowledge'

# In a new folder, every warning is reissued. One of the new ones also replaces all the old ones,
# and one of the old ones is also replaced by all the new ones.
export NAVWARN_DATA=reissued
awk 'function reissue(newer, older) {
  printf "{\"action\":\"announce\",\"number\":\"SG-%d/28\",\"text\":\"Buoy lit\",", newer
  printf "\"area\":{\"point\":\"01-10N 103-20E\"},\"replaces\":\"SG-%d/27\"}\n", older
}
BEGIN { for (i = 100000; i >= 1; i--) { reissue(i, 2 * i); reissue(1, 2 * i); reissue(i, 2) } }
' > reissues.jsonl
"$PROGRAM" setup roster.json > out
"$PROGRAM" ingest bulletins.jsonl > out
"$PROGRAM" brief tan > out
"$PROGRAM" ingest reissues.jsonl > out
expect_lines 100000 ': canceled$'
"$PROGRAM" brief tan > out
expect_lines 1 '^== '
expect_lines 1 '^== NEW (100000) ==$'
expect_lines 100000 'This replaces SG-2/27'
expect_lines 199998 'This replaces SG-'
"$PROGRAM" ack tan 2 $(seq -f 'SG-%g/28' 2 20000) > out
expect_lines 1 '^tan, sheet 2: acknowledged SG-2/27, SG-6/27, .* SG-39998/27, SG-2/28, '
"$PROGRAM" ack tan 2 SG-1/28 > out
expect_lines 1 '^Still to acknowledge: SG-20001/28, '

# The same, with the new ones outside the sector.
export NAVWARN_DATA=moved
"$PROGRAM" setup roster.json > out
"$PROGRAM" ingest bulletins.jsonl > out
"$PROGRAM" brief tan > out
sed 's/103-20E/103-40E/' reissues.jsonl | "$PROGRAM" ingest - > out
"$PROGRAM" brief tan > out
expect_lines 1 '^== CANCELED (50000) ==$'
expect_lines 50000 '^  Replaced by SG-1/28, '
expect_lines 1 '^  Replaced by SG-1/28, SG-2/28, .*, SG-100000/28\.$'

# Announces $1 warnings whose polygons have $2 corners. A ring meets itself nowhere. A cable is
# traced out and back. A shuttle goes to and fro on one line, so that every edge meets every other.
polygons() {
  awk -v count="$1" -v size="$2" -v shape="$3" 'BEGIN {
    for (serial = 1; serial <= count; serial++) {
      printf "{\"action\":\"announce\",\"number\":\"%s-%d/27\",", shape, serial
      printf "\"text\":\"Cable\",\"area\":{\"polygon\":["
      for (i = 0; i < size; i++) {
        x = shape == "SHUTTLE" ? i % 2 * (i + 1) : i < size / 2 ? i : size - i
        y = shape == "SHUTTLE" ? 0 : x % 2 + (shape == "RING" && i >= size / 2 ? 5 : 0)
        printf "%s\"01-10.%04dN 103-%02d.%04dE\"", i ? "," : "", y, x / 10000, x % 10000
      }
      print "]}}"
    }
  }'
}

export NAVWARN_DATA=polygons
"$PROGRAM" setup roster.json > out
{ polygons 500 1000 CABLE; polygons 5 1000 SHUTTLE; polygons 1 200000 RING; } > polygons.jsonl
"$PROGRAM" ingest polygons.jsonl > out
expect_lines 506 'now in force'
