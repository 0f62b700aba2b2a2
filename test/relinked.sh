#!/bin/sh
# Points a link at another store while a run is using it. Each store has to keep its own history.
set -eu

commit() { printf 'begin t\nrecord t %s 2027-01-06 ann passed\ncommit t\n' "$1"; }

commit A | "$PROGRAM" mine run > out
commit X | "$PROGRAM" other run > out
ln -s mine current

mkfifo replies
{
  exec 3< replies
  echo 'history B'
  read -r _ <&3  # The run has opened its store.
  rm current
  ln -s other current
  commit B
  exec >&-
  cat <&3 > out
} | "$PROGRAM" current run > replies
echo 'committed t' | diff - out

"$PROGRAM" mine history > out
printf '%s 2027-01-06 ann passed\n' A B | diff - out
"$PROGRAM" other history > out
echo 'X 2027-01-06 ann passed' | diff - out
