#!/bin/sh
# Tests the output and exit codes of the built program, $PROGRAM. It runs in an empty folder.
set -eu

# Runs a command, saves what it prints in the files out and err, and checks its exit code.
expect_exit() {
  expected_code=$1
  shift
  code=0
  "$@" > out 2> err || code=$?
  if [ "$code" != "$expected_code" ]; then
    echo "$*: expected exit code $expected_code, but got $code: $(cat err)"
    exit 1
  fi
}

expect_text() {
  grep -qF -- "$2" "$1" || { echo "expected '$2' in $1, but got: $(cat "$1")"; exit 1; }
}

mkdir p
printf 'project,supplier,customer\nHavørn,Fjord Ventil,Nordhav\n' > p/project.csv
printf 'document,title,revision,file\nGA-1,Valve,A,ga.pdf\n' > p/documents.csv
printf 'step,start,document\nForge,2021-03-20,GA-1\n' > p/steps.csv
echo valve > p/ga.pdf

expect_exit 0 "$PROGRAM" report p
expect_text out 'Forge  BLOCKED  supplier: GA-1'

expect_exit 3 "$PROGRAM" report missing
expect_text err 'no such file or folder'

mkdir p/reviews
touch p/reviews/r.pdf
expect_exit 3 sh -c '"$PROGRAM" report p > /dev/full'
expect_text err 'output was lost'
expect_text err "r.pdf wasn't read"

expect_exit 0 "$PROGRAM" --help
expect_text out usage

# A comment in a linked folder mustn't be passed over.
expect_exit 0 "$PROGRAM" run p --today 2021-03-01
headings=document,revision,returned,verdict,comment_no,comment
mkdir p/inbox
printf '%s\nGA-1,A,2021-03-02,conditional,,\n' $headings > p/reviews/1.csv
printf '%s\nGA-1,A,,,1,Too thin\n' $headings > p/inbox/2.csv
ln -s ../inbox p/reviews/customer
printf 'document,title,revision,file\nGA-1,Valve,B,ga.pdf\n' > p/documents.csv
echo 'valve B' > p/ga.pdf
expect_exit 1 "$PROGRAM" run p --today 2021-03-03
expect_text err 'reviews/customer: '
test ! -e p/issued/T-0002

# reviews/ itself may be a link.
mv p/reviews/1.csv p/inbox
rm -r p/reviews
ln -s inbox p/reviews
expect_exit 0 "$PROGRAM" run p --today 2021-03-03
expect_text out 'UNANSWERED  Too thin'
