#!/bin/sh
# Fits a dozen layers over every length up to an hour at 1 ms, and reads the whole sheet back.
# Then does so again with uneven passes, and with slack frames. Each has to take seconds and not minutes.
set -eu

awk 'BEGIN {
  print "tick 1ms\nlimit 1h\nlayer beat\nlengths 4x250 ms\nlocked"
  for (layer = 1; layer < 12; layer++) {
    printf "layer l%d\nstretch 5%%\nlengths", layer
    for (frame = 1; frame <= 12; frame++) printf " %d", 40 + (layer * layer * 37 + frame * 101) % 360
    print " ms"
  }
}' > scene

fit_and_read_back() {
  timeout 60 "$PROGRAM" scene "$@" --csv sheet.csv > report
  length=$(sed -n 's/^Fitted.*(\([0-9,]*\) ticks.*/\1/p' report | tr -d ,)

  # Rows join up, each layer steps through its frames in order and ends on its last, and the locked
  # layer shows just what it would have shown by itself.
  tr -d '\r' < sheet.csv | awk -F, -v scene_length="$length" '
    function refuse(why) { print "row " NR ": " why; failed = 1; exit 1 }
    function frames(column) { return column == 5 ? 4 : 12 }
    NR == 1 { for (column = 5; column <= 16; column++) shown[column] = frames(column); next }
    {
      if ($1 != end + 0) refuse("a gap or an overlap")
      end = $1 + $3
      if ($5 != int($1 / 250) % 4 + 1 || $5 != int((end - 1) / 250) % 4 + 1) refuse("the beat moved")
      for (column = 5; column <= 16; column++) {
        is_next = $column == shown[column] % frames(column) + 1
        if (!is_next && (NR == 2 || $column != shown[column])) refuse("a frame is out of order")
        shown[column] = $column
      }
    }
    END {
      if (failed) exit 1
      if (end != scene_length || end < 1000 || end > 3600000) refuse("the sheet ends at " end)
      for (column = 5; column <= 16; column++) if (shown[column] != frames(column)) refuse("a loop is cut")
    }'
}

fit_and_read_back

# The beat is the only locked layer, so the other eleven get uneven passes.
sed 's/stretch 5%/stretch 3%/' scene > tighter
mv tighter scene
fit_and_read_back --uneven
grep -q '^  passes ' report

# Each of those rests on its longest frame. Ticks of 1 ms round nothing, so no other frame changes.
awk '{ print } /^lengths/ && NF == 14 {
  longest = 2
  for (field = 3; field <= 13; field++) if ($field > $longest) longest = field
  print "slack", longest - 1
}' scene > resting
mv resting scene
fit_and_read_back --uneven
awk '
  FILENAME == "scene" { if ($1 == "layer") name = $2 ":"; if ($1 == "slack") slack[name] = $2; next }
  /^[^ ]/ { name = $1 }
  /^  [0-9].*%$/ { changed++; if ($1 != slack[name]) { print name " frame " $1 " changed"; exit 1 } }
  END { if (!changed) exit 1 }' scene report
