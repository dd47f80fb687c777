#!/bin/sh
# Runs the built program, $PROGRAM, with real editors and real files. It starts in an empty folder.
set -eu
unset VISUAL

# Takes the expected exit code, the editor's command, and the program's operands.
edit() {
  expected=$1 editor=$2 code=0
  shift 2
  EDITOR=$editor "$PROGRAM" --bits 8 --max-step 4 "$@" > out 2> err || code=$?
  [ "$code" = "$expected" ] || { echo "$editor: exit code $code, not $expected: $(cat err)"; exit 1; }
}

expect_text() {
  grep -qF -- "$2" "$1" || { echo "expected '$2' in $1, but got: $(cat "$1")"; exit 1; }
}

mkdir 'bench 2'
table="$PWD/bench 2/part"
printf '0 -3 -200\n40 0 200\n' > original
printf '05:30 1\n14:00 30\n' > day
printf '0 -3 -200\n40 9 200\n' > too_steep
printf '0 -3 -100\n40 1 60\n' > edited
cp original "$table"
chmod 640 "$table"

# A rejected edit leaves only its draft beside the table.
edit 1 'cp too_steep' "$table" day
cmp original "$table"
expect_text "$table.draft-1" '# NOT SAVED: line 2: the step from code -3 to 9'
[ "$(ls -A 'bench 2' | tr '\n' ' ')" = 'part part.draft-1 ' ]

# The mended draft is saved without its reasons. The table keeps its mode, and a link stays a link.
ln -s "$table" link
printf 'sed "s/^40 9/40 1/" "$1" > mended && cp mended "$1"\n' > mend
edit 0 'sh mend' link day --resume "$table.draft-1"
printf '0 -3 -200\n40 1 200\n' | cmp - "$table"
expect_text out 'worst drift: -190 ppb in hour 5'
[ -L link ]
ls -l "$table" | grep -q '^-rw-r-----'

edit 2 no-such-editor "$table" day

# If the program is killed while the editor is open, what the editor wrote is beside the table.
mkdir killed
cp original killed/part
printf 'cp edited "$1" && kill -9 $PPID\n' > crash
edit 137 'sh crash' killed/part day
cmp original killed/part
cmp edited "$(find killed -name '*.trim')"

# A row for each thousandth of a degree, and a reading for each second of the day.
awk 'BEGIN { for (i = 0; i <= 200000; i++) printf "%.3f %d %d\n", i / 1000 - 55, i % 4, i }' > large
awk 'BEGIN {
  for (s = 0; s < 86400; s++)
    printf "%02d:%02d:%02d %.4f\n", s / 3600, s / 60 % 60, s % 60, s == 50000 ? 144.9991 : s % 100
}' > seconds
edit 0 'cp large' new seconds
cmp large new
expect_text out 'worst drift: +200000 ppb in hour 13 (13:53:20, 144.9991 °C)'

# Every one of those rows can be rejected, and the draft resumed.
awk '{ print $1, 999, $3 }' large > all_wrong
edit 1 'cp all_wrong' new seconds
edit 1 true new seconds --resume new.draft-1
cmp new.draft-1 new.draft-2
[ "$(grep -c '^# NOT SAVED' new.draft-1)" = 200001 ]
cmp large new

# The program is told to stop just after the editor has closed, and its file is gone. Nobody writes
# the day, so a run that has saved the table is still there when the signal comes.
mkdir stopped
cp original stopped/part
mkfifo endless_day
printf 'cp large "$1"\n(while [ -e "$1" ]; do :; done; kill -TERM $PPID) &\n' > interrupt
edit 143 'sh interrupt' stopped/part endless_day
cmp -s large stopped/part || grep -v '^# NOT SAVED' stopped/part.draft-1 | cmp large -
