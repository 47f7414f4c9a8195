#!/bin/sh
# Gives the built program, $PROGRAM, one file for two jobs, by every pair of ways to name it. It has
# to refuse, and leave the file as it was.
set -eu

printf 'table a\nbytes ff\n' > description
cp description file
ln file hard
ln -s file soft
mkdir folder
names="file ./file folder/../file hard soft"

# Takes the message that's expected, and the arguments and redirections as a shell would.
expect_refusal() {
  code=0
  eval "\"\$PROGRAM\" $2" 2> err || code=$?
  if [ "$code" != 2 ] || ! grep -qF "$1" err || ! cmp -s description file; then
    echo "$2: expected a refusal, but got exit code $code: $(cat err)" >&2
    exit 1
  fi
}

for output in $names; do
  for input in $names '- < file' '- < soft' '- <> file' '/dev/stdin < file'; do
    expect_refusal 'the output would overwrite the input' "$input $output"
  done
done

for output in $names /dev/stdout /dev/fd/1; do
  for redirection in '>> file' '>> soft' '1<> file'; do
    expect_refusal "the output can't be standard output" "description $output $redirection"
  done
done

piped=$(expect_refusal "the output can't be standard output" 'description /dev/stdout')
test -z "$piped"

# Both may be thrown away, to ask only whether a font fits.
"$PROGRAM" description /dev/null > /dev/null

# Another file is fine, even if it has the same contents.
cp description other
"$PROGRAM" - other < file > report
printf '\377' | cmp - other
