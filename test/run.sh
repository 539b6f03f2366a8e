#!/bin/sh
# Tests the output and exit codes of the built program, $PROGRAM. It runs in an empty folder.
set -eu

# Runs a command, saves what it prints in the files out and err, and checks its exit code.
expect_exit() {
  expected_code=$1
  shift
  code=0
  "$@" > out 2> err || code=$?
  if [ "$code" != "$expected_code" ]; then
    echo "$*: expected exit code $expected_code, but got $code: $(cat err)"
    exit 1
  fi
}

expect_text() {
  grep -qF -- "$2" "$1" || { echo "expected '$2' in $1, but got: $(cat "$1")"; exit 1; }
}

echo 'sheet 5x5' > in
expect_exit 0 "$PROGRAM" count in
expect_text out 'total  1,295,569'

expect_exit 2 "$PROGRAM" count missing
expect_text err 'no such file or folder'

# The page can go to a pipe, for another program to convert or print.
printf 'sheet 2x1\n\npicture dot 1x1\n#\n' > in
expect_exit 0 "$PROGRAM" design in --html saved.html
mv out instructions
mkfifo pipe
timeout 20 cat pipe > piped.html &
expect_exit 0 "$PROGRAM" design in --html pipe
wait $!
cmp saved.html piped.html
cmp instructions out

# If it goes to standard output, it comes before the text.
expect_exit 0 "$PROGRAM" design in --html /dev/stdout
cat saved.html instructions | cmp - out

# A page that can't be saved doesn't cost the text.
ln -s loop loop
for page in /dev/full loop; do
  expect_exit 3 "$PROGRAM" design in --html "$page"
  cmp instructions out
  expect_text err "$page"
done

# If the text is lost, the mark gets no warning. If the page is too, its message comes last.
printf '\nmark 0,0\n#\n' >> in
echo 'foldpic: "standard output": the disk is full' > expected
expect_exit 3 sh -c '"$PROGRAM" design in > /dev/full'
cmp expected err

echo 'foldpic: "missing/page.html": no such file or folder' >> expected
expect_exit 3 sh -c '"$PROGRAM" design in --html missing/page.html > /dev/full'
cmp expected err

expect_exit 0 "$PROGRAM" --help
expect_text out usage
