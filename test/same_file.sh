#!/bin/sh
# Gives the built program, $PROGRAM, one file for two jobs, by every pair of ways to name it. It has
# to refuse, and leave the file as it was.
set -eu

printf 'table a\nbytes ff\n' > description
cp description file
ln file hard
ln -s file soft
mkdir folder
names="file ./file folder/../file hard soft"

# Takes the message that's expected, and the arguments and redirections as a shell would.
expect_refusal() {
  code=0
  eval "\"\$PROGRAM\" $2" 2> err || code=$?
  if [ "$code" != 2 ] || ! grep -qF "$1" err || ! cmp -s description file; then
    echo "$2: expected a refusal, but got exit code $code: $(cat err)"
    exit 1
  fi
}

for output in $names; do
  for input in $names '- < file' '- < soft' '- <> file' '/dev/stdin < file'; do
    expect_refusal 'the output would overwrite the input' "$input $output"
  done
done

# Another file is fine, even if it has the same contents.
cp description other
"$PROGRAM" - other < file > report
printf '\377' | cmp - other
