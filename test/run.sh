#!/bin/sh
# Tests the output and exit codes of the built program, $PROGRAM. It runs in an empty folder.
set -eu

# Runs a command, saves what it prints in the files out and err, and checks its exit code.
expect_exit() {
  expected_code=$1
  shift
  code=0
  "$@" > out 2> err || code=$?
  if [ "$code" != "$expected_code" ]; then
    echo "$*: expected exit code $expected_code, but got $code: $(cat err)"
    exit 1
  fi
}

expect_text() {
  grep -qF -- "$2" "$1" || { echo "expected '$2' in $1, but got: $(cat "$1")"; exit 1; }
}

cat > plan <<END
add-channel c1 17727.5 18737.5
add-site Hill high
add-site Mill low
add-site Tower high
add-hop h1 Hill Mill c1
add-hop h2 Mill Tower c1
END

expect_exit 3 "$PROGRAM" net show
expect_exit 0 "$PROGRAM" net init
expect_exit 0 "$PROGRAM" net amend plan
expect_text out 'accepted as revision 1'

echo 'add-hop h3 Tower Hill c1' | expect_exit 1 "$PROGRAM" net amend
expect_text err 'loop of 3 hops'

expect_exit 0 "$PROGRAM" net show
{ echo '# revision 1'; echo begin; cat plan; echo end; } | diff - out

head -n 7 out > cut
expect_exit 0 "$PROGRAM" copy init
expect_exit 2 "$PROGRAM" copy amend cut
expect_text err 'cut short'

# However FOLDER is spelled, the log's paths have to lead to the folder that's held open.
ln -s net link
for folder in net/ ./net net/. net//./ copy/../net link link/ "$PWD/net"; do
  expect_exit 3 "$PROGRAM" "$folder" init
  expect_text err 'already a register'
  echo 'add-site Farm low' | expect_exit 0 "$PROGRAM" "$folder" amend
  echo 'remove-site Farm' | expect_exit 0 "$PROGRAM" "$folder" amend
  expect_exit 0 "$PROGRAM" "$folder" show --at 1
done

mkdir -m 755 shared
expect_exit 0 "$PROGRAM" shared init
expect_text err '"shared" should be private'

expect_exit 0 "$PROGRAM" --help
expect_text out usage
