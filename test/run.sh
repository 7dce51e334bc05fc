#!/bin/sh
# Runs the built program, $PROGRAM, at its usual size and at its largest.
set -e

for level in easy normal perfect; do
  for dives in 3 5; do
    "$PROGRAM" watch --dives $dives --seed 1 --level $level > out
    grep -q "^Dive 1 of $dives " out
    grep -Eq '^The (seal|shark) wins' out
  done
done

# A person's lines come through a pipe, among them a huge one and one that isn't text.
{
  printf 'down\n'
  head -c 1000000 /dev/zero | tr '\0' x
  printf '\n\377\376\nhint\nclimb\ndown\nclimb\ndown\nclimb\n'
} | "$PROGRAM" --seed 1 > out
test "$(grep -c "That isn't a command" out)" = 2
grep -q "^The seal's chance is " out
grep -q '^Log of dive 3: down to 1, +0 rest, 0 close calls$' out
grep -q '^The shark wins. The seal is out of dives' out

# A shark that never lunges can't win.
yes wait | "$PROGRAM" shark --seed 1 > out
grep -q '^The seal wins!' out

# Input that can't be read, which here is a folder, isn't taken for the end of input.
status=0
"$PROGRAM" --dives 1 < . > out 2> errors || status=$?
test $status = 2
grep -q '^nap: ' errors

# Nor is output that was lost taken for a game that was shown.
status=0
"$PROGRAM" watch --dives 1 > /dev/full 2> errors || status=$?
test $status = 101

# A game whose output is lost stops without waiting for another line, and says why.
stops_when_output_is_lost() {
  status=0
  timeout 2 "$PROGRAM" --dives 1 > /dev/full 2> errors || status=$?
  test $status = 101
  test "$(cat errors)" = "The program couldn't write its standard output."
}

yes look | stops_when_output_is_lost
mkfifo silent
stops_when_output_is_lost <> silent

# A closed pipe ends it quietly. The arguments are the command that reads the pipe.
ends_quietly_after() {
  rm -f status
  yes look | { "$PROGRAM" --dives 1 2> errors || echo $? > status; } | "$@" > out
  test "$(cat status)" = 141
  test ! -s errors
}

ends_quietly_after head -1

# This reader lets the pipe fill, and so closes it while the game is flushing a prompt.
ends_quietly_after sh -c 'head -500; sleep 1'
