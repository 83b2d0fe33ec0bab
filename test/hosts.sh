#!/bin/sh
# Builds the library for C, and runs the C programs against it. It runs in the package's folder.
set -eu

stet build --lib c dips.stet -o dist/c

compile() {
  cc -O2 -Wall -Wextra -Werror -iquote dist/c "$1" dist/c/libdips.a -pthread \
    -o "dist/$(basename "$1" .c)"
}

# --- The library ---

compile hosts/c/tests.c
dist/tests

# Callers copy the example in README.md, so it has to work.
sed -n '/^```c$/,/^```$/p' README.md | grep -v '^```' > dist/example.c
compile dist/example.c
dist/example > dist/example.txt
echo 'Fill stations 2 to 3' | diff - dist/example.txt

# --- The plans that plan_road prints ---

compile hosts/c/plan_road.c
dist/plan_road 6 < hosts/c/lane.txt > dist/lane_plan.txt
diff - dist/lane_plan.txt <<'END'
track   from m     to m  depth mm   liters  bags
left      1.00     2.25        46     19.8     2  fill
left     12.50    13.25        62     25.2     3  fill
right     1.25     1.50        34      8.0     1  fill
right     3.75     5.25        20     14.2     2  leave
right    14.25    14.25        25      3.8     1  leave
6 of 6 bags used
END

# A newcomer begins with the survey in README.md, so it has to print the plan that's shown first.
sed -n '/^```sh$/,/^```$/p' README.md | grep -v '^```' | sh > dist/first_plan.txt
sed -n '/^    track/,/bags used$/{s/^    //p;/bags used$/q;}' README.md | diff - dist/first_plan.txt

# Plans a road with a hole just before two marked stations, and takes their marks.
plan_hole_before() {
  printf '%s\n' '0 0' '0 0' '0 0' '-80 0' "90 90 $1" "90 90 $2" '0 0' |
    dist/plan_road 6 > dist/hole_plan.txt
}

plan_hole_before bump bump
diff - dist/hole_plan.txt <<'END'
track   from m     to m  depth mm   liters  bags
left      0.75     0.75        80     12.0     2  fill
2 of 6 bags used
END

for marks in 'drain bump' 'bump drain' 'drain drain'; do
  plan_hole_before $marks
  diff - dist/hole_plan.txt <<'END'
track   from m     to m  depth mm   liters  bags
0 of 6 bags used
END
done

# Plans a row of three holes, and takes plan_road's arguments.
plan_row() {
  printf '%s 0\n' 0 -30 0 -120 0 -30 0 | dist/plan_road "$@" > dist/row_plan.txt
}

plan_row 2 split
diff - dist/row_plan.txt <<'END'
track   from m     to m  depth mm   liters  bags
left      0.25     0.25        30      4.5     1  leave (split)
left      0.75     0.75       120     18.0     2  fill (split)
left      1.25     1.25        30      4.5     1  leave (split)
2 of 2 bags used
END

plan_row 2
diff - dist/row_plan.txt <<'END'
track   from m     to m  depth mm   liters  bags
left      0.25     1.25       120     27.0     3  leave
0 of 2 bags used
END

# An empty survey reads as a sound road.
dist/plan_road 6 < /dev/null > dist/empty_plan.txt
diff - dist/empty_plan.txt <<'END'
track   from m     to m  depth mm   liters  bags
0 of 6 bags used
END

# A last line that was cut short reads as a whole one. This one was `-120 -120`.
printf '%s\n%s\n%s' '-120 -120' '-120 -120' '-120 -12' | dist/plan_road 6 > dist/cut_plan.txt
diff - dist/cut_plan.txt <<'END'
track   from m     to m  depth mm   liters  bags
right     0.25     0.25        54      8.1     1  fill
1 of 6 bags used
END

# --- Its arguments and its output ---

# Takes the arguments, the survey, and the exit status and message that are expected. The survey has
# escapes as printf takes them, and nothing but the message may be printed.
expect_refusal() {
  status=0
  message=$(printf '%b' "$2" | dist/plan_road $1 2>&1) || status=$?
  [ "$status $message" = "$3" ] || { echo "expected '$3', but got '$status $message'"; exit 1; }
}

for arguments in '' six '2 splat' '2 splits' '2 split split' split 'split 2'; do
  expect_refusal "$arguments" '5 5\n' '2 usage: plan_road BAGS [split] < SURVEY'
done
expect_refusal -1 '5 5\n' \
  "1 the number of bags can't be negative, and a bag's volume must be positive"

# A plan that can't be written is an error, wherever in the plan the output's buffer fills up.
: > dist/holes.txt
for holes in $(seq 300); do
  printf '0 0\n0 0\n-40 0\n0 0\n0 0\n' >> dist/holes.txt
  status=0
  message=$(dist/plan_road 6 < dist/holes.txt 2>&1 >&-) || status=$?
  [ "$status $message" = "1 can't write the plan" ] ||
    { echo "with $holes holes and no output, got '$status $message'"; exit 1; }
done

# --- Survey lines: their words ---

bad_line='expected LEFT RIGHT [bump|drain]'

# Takes the number of the line that's refused, and the survey.
expect_bad_line() { expect_refusal 6 "$2" "1 line $1: $bad_line"; }

# A station is two heights that fit in 32 bits, and perhaps a mark.
for line in '5' '5 five' '5 5 drian' '5 5 drain 5' '5 2147483648'; do
  expect_bad_line 1 "$line\n"
done

# A comment is a whole line, whose first word is # alone.
expect_bad_line 1 '#culvert\n0 0\n'
expect_bad_line 2 '0 0\n-60 -60 # hole\n0 0\n'

# A spreadsheet writes #N/A for a missing height, and just a tab for a row of empty cells.
expect_bad_line 3 '0 0\n-60 -60\n#N/A -90 drain\n-60 -60\n0 0\n'
expect_bad_line 3 '0 0\n-60 -60\n\t\n0 0\n'

# --- Survey lines: zero bytes ---

# A damaged file can have zero bytes in place of its text, and here they hide a drain's mark.
expect_bad_line 2 '0 0\n-60 -60\0000drain\n0 0\n'

# That goes for every place in every kind of line, since no line may be read only in part.
for line in '5 5' '5 5 drain' '# a comment' ' '; do
  before='' after=$line
  while :; do
    expect_bad_line 1 "$before\\0000$after\n"
    [ -n "$after" ] || break
    after=${after#?}
    before=${line%"$after"}
  done
done

# --- Survey lines: carriage returns ---

# A lone carriage return looks like the end of a comment, and here a drain or a whole lane follows.
expect_bad_line 3 '0 0\n-60 -60\n# culvert\r-90 -90 drain\n-60 -60\n0 0\n'
expect_bad_line 1 "$(tr '\n' '\r' < hosts/c/lane.txt)"

# One may come before a newline, or end the input.
for ending in '' '\r'; do
  printf '# lane\r\n#\r\n0 0\r\n\r\n  \r\n-60\t-60\r\n0 0%b' "$ending" |
    dist/plan_road 6 > dist/endings_plan.txt
  diff - dist/endings_plan.txt <<'END'
track   from m     to m  depth mm   liters  bags
left      0.25     0.25        60      9.0     1  fill
right     0.25     0.25        60      9.0     1  fill
2 of 6 bags used
END
done

# --- Survey lines: every short one ---

# Prints what plan_road says of a road with this text as its third line, and its exit status.
outcome() {
  printf '0 0\n0 0\n%b\n-60 -60\n0 0\n' "$1" | dist/plan_road 6 2>&1 && echo 0 || echo $?
}

# Prints every text of up to $1 more symbols after $2, with escapes as printf takes them.
texts() {
  printf '%s\n' "$2"
  [ "$1" -gt 0 ] || return 0
  for symbol in ' ' '\t' '\r' '#' 0 x; do texts $(($1 - 1)) "$2$symbol"; done
}

matches() { printf '%s\n' "$1" | grep -Eqx "$2"; }

# Only comments and blanks are skipped. Every other line is read as a station, or else refused.
# A carriage return can only end a line.
if_skipped=$(printf '0 0\n0 0\n-60 -60\n0 0\n' | dist/plan_road 6 && echo 0)
if_read=$(outcome '0 0')
if_refused=$(printf 'line 3: %s\n1' "$bad_line")
[ "$if_read" != "$if_skipped" ]
gap='( |\\t)'
texts 4 '' | while IFS= read -r line; do
  text=${line%'\r'}
  if matches "$text" " *|$gap*#($gap($gap|[#0x])*)?"; then
    expected=$if_skipped
  elif matches "$text" "$gap*0+$gap+0+$gap*"; then
    expected=$if_read
  else
    expected=$if_refused
  fi

  got=$(outcome "$line")
  [ "$got" = "$expected" ] ||
    { printf "for '%s', expected '%s', but got '%s'\n" "$line" "$expected" "$got"; exit 1; }
done
