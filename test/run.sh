#!/bin/sh
# Runs the built program, $PROGRAM, on piped answers. It starts in an empty folder.
set -eu

# Prints the answers for a check, given a nominal volume, a count, a reading and a blank.
answers() {
  printf '%s\n' P-17 "$1" 21.5 1013 50 "$3"
  for _ in $(seq 2 "$2"); do printf '%s\n' "$4" "$3"; done
  printf 'y\ny\n'
}

# Prints the answers for a variable check, given an ID, a nominal volume, its test volumes, a count
# and a reading. Without a reading, each is as many mg as its test volume is µL.
variable_answers() {
  printf '%s\n' "$1" "$2" "$3" 21.5 1013 50
  for volume in $3; do
    for _ in $(seq 2 "$4"); do printf '%s\n' "${5:-$volume}" -0.01; done
    printf '%s\n' "${5:-$volume}" y
  done
  echo y
}

# Runs a check with these options, saves what it prints in out and err, and checks its exit code.
expect_exit() {
  expected_code=$1
  shift
  code=0
  "$PROGRAM" "$@" > out 2> err || code=$?
  if [ "$code" != "$expected_code" ]; then
    echo "expected exit code $expected_code, but got $code: $(cat err)"
    exit 1
  fi
}

expect_text() {
  grep -qF -- "$2" "$1" || { echo "expected '$2' in $1, but got: $(cat "$1")"; exit 1; }
}

answers 100 10 99.7 -0.02 | expect_exit 0
expect_text out 'Mean volume        100.0360 µL'

# The longest series, with the largest masses, for the smallest and the largest pipette.
answers 1 100 100000 -0.05 | expect_exit 1 --readings 100
expect_text out 'Mean volume        100316.9502 µL'
answers 20000 100 100000 -200 | expect_exit 1 --readings 100
expect_text out 'Mean volume        100517.5338 µL'

answers 100 9 99.7 -0.02 | expect_exit 3
test ! -s out

answers 100 12 99.7 -0.02 | expect_exit 3
expect_text err 'line 25 was refused'

test "$(cut -d, -f16 certificates.csv | paste -sd " ")" = 'verdict PASS FAIL FAIL'

answers 100 10 99.7 -0.02 | expect_exit 3 --certificates missing/lab.csv
expect_text err 'no such file or folder'
test ! -s out

ln -s missing/lab.csv link.csv
ln -s link.csv chain.csv
for file in link.csv chain.csv; do
  answers 100 10 99.7 -0.02 | expect_exit 3 --certificates "$file"
  expect_text err "its folder can't be opened: no such file or folder"
done

# A device or a named pipe isn't read, so neither is refused or holds up the first question.
mkfifo pipe.csv
for file in /dev/zero pipe.csv; do
  expect_exit 3 --certificates "$file" < /dev/null
  expect_text err 'Pipette ID'
done
answers 100 10 99.7 -0.02 | expect_exit 0 --certificates /dev/null

# A stream gets the header each time.
answers 100 10 99.7 -0.02 | "$PROGRAM" --certificates /dev/stdout 2> err | tail -2 > out
test "$(cut -d, -f16 out | paste -sd ' ')" = 'verdict PASS'

# Only the start of a file is read, however long its first line is.
truncate -s 10G huge.csv
expect_exit 3 --certificates huge.csv < /dev/null
expect_text err "isn't the certificates' header"
rm huge.csv

# Twenty checks that finish together each get a whole line, under one header.
for _ in $(seq 20); do
  answers 100 10 99.7 -0.02 | "$PROGRAM" --certificates lab.csv > /dev/null 2>&1 &
done
wait
test "$(wc -l < lab.csv)" -eq 21
test "$(grep -c '^[^,]*,P-17,100,.*,PASS$' lab.csv)" -eq 20

# Five of the longest series: the largest masses for the smallest pipette, and the largest pipette.
variable_answers P-17 1 '1 0.75 0.5 0.25 0.1' 100 100000 | expect_exit 1 --variable --readings 100
expect_text out '      0.1  100316.9100  +100316810.000   0.000    OVER'
variable_answers P-17 20000 '2000 5000 10000 15000 20000' 100 |
  expect_exit 0 --variable --readings 100
test "$(cut -d, -f20 variable-certificates.csv | uniq | paste -sd ' ')" = 'verdict FAIL PASS'

# The same largest masses, with all but each series' first reading and blank repeated by s.
{
  printf '%s\n' P-17 1 '1 0.75 0.5 0.25 0.1' 21.5 1013 50
  for _ in $(seq 5); do
    printf '%s\n' 100000 -0.01
    for _ in $(seq 197); do echo s; done
    echo y
  done
  echo y
} | expect_exit 1 --variable --readings 100
expect_text out '      0.1  100316.9100  +100316810.000   0.000    OVER'
test "$(grep -c 'Taken as 100000 mg\.$' err) $(grep -c 'Taken as -0.01 mg\.$' err)" = '495 490'

# The longest chains of copies, each withdrawn by its first weighing and entered again.
{
  printf '%s\n' P-17 100 '100 75 50 25 10' 21.5 1013 50
  for volume in 100 75 50 25 10; do
    printf '%s\n' 1 -0.1
    yes s | head -197
    printf '%s\n' w r1 w b1 "$volume" -0.01
    yes s | head -197
    echo y
  done
  echo y
} | expect_exit 0 --variable --readings 100 --certificates copies.csv
test "$(grep -c ' mg is withdrawn\.$' err)" -eq 995
test "$(cut -d, -f11 copies.csv | uniq | paste -sd ' ')" = 'withdrawn 199'

# Twenty variable checks that finish together each keep their five lines together, in order.
for id in $(seq 20); do
  variable_answers "P-$id" 100 '100 75 50 25 10' 10 |
    "$PROGRAM" --variable --certificates variable-lab.csv > /dev/null 2>&1 &
done
wait
test "$(sed 1d variable-lab.csv | cut -d, -f1,2 | uniq | wc -l)" -eq 20
test "$(sed 1d variable-lab.csv | cut -d, -f4 | tr -d '\n')" = "$(printf '12345%.0s' $(seq 20))"

# Ten checks of each kind race for one new file. The kind that wins saves all ten, and the other none.
for _ in $(seq 10); do
  answers 100 10 99.7 -0.02 | "$PROGRAM" --certificates race.csv > /dev/null 2>&1 &
  variable_answers P-17 100 '100 10' 10 |
    "$PROGRAM" --variable --certificates race.csv > /dev/null 2>&1 &
done
wait
awk -F, '{ print NF }' race.csv | uniq -c | paste -sd ' ' | grep -qxE ' *(11 16|21 20)'

# This shell holds the file's lock until a save has given up, and then answers "Try again?".
: > err  # An earlier check asked that too.
{
  exec 9>> locked.csv
  flock 9
  answers 100 10 99.7 -0.02
  for _ in $(seq 300); do
    if grep -qF 'Try again?' err; then break; fi
    sleep 0.1
  done
  test ! -s locked.csv
  flock --unlock 9
  echo y
} | expect_exit 0 --certificates locked.csv
expect_text err "couldn't be saved"
test "$(sed 1d locked.csv)" = "$(grep ',PASS$' err)"

expect_exit 0 --help
expect_text out usage
