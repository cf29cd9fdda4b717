#!/bin/sh
# Tests the output and exit codes of the built program, $PROGRAM. It runs in an empty folder.
set -eu

# Runs a command, saves what it prints in the files out and err, and checks its exit code.
expect_exit() {
  expected_code=$1
  shift
  code=0
  "$@" > out 2> err || code=$?
  if [ "$code" != "$expected_code" ]; then
    echo "$*: expected exit code $expected_code, but got $code: $(cat err)"
    exit 1
  fi
}

expect_text() {
  grep -qF -- "$2" "$1" || { echo "expected '$2' in $1, but got: $(cat "$1")"; exit 1; }
}

echo 'a -> a 70% left 20, a 60% right 30' > fork
expect_exit 0 "$PROGRAM" fork
expect_text out '</svg>'

# The rules are safe from --out, under any name and however they arrive.
cp fork original
ln -s fork link
ln fork twin
for name in fork ./fork link twin; do
  for way in '"$0" fork -o $1' '"$0" link -o $1' '"$0" - -o $1 < fork' '"$0" - -o $1 0<> fork' \
    '"$0" /dev/stdin -o $1 < fork' 'cat fork | "$0" - -o $1' 'cat fork | "$0" /dev/stdin -o $1' \
    'tr 7 8 < fork | "$0" - -o $1' '"$0" original -o $1' '"$0" --tree elm -o $1' \
    '"$0" --print-rules -o $1' '"$0" -o /dev/stdout >> $1' '"$0" -o /dev/fd/3 3<> $1'
  do
    expect_exit 2 sh -c "$way" "$PROGRAM" "$name"
    expect_text err 'would overwrite the rules'
    cmp "$name" original
  done
done

# Printing the rules over themselves changes nothing.
cat original | expect_exit 0 "$PROGRAM" - --print-rules -o fork
"$PROGRAM" fork --print-rules -o /dev/stdout >> fork
cmp fork original
[ fork -ef twin ]

# Rules are safe however far into the file they begin.
{ yes '# Öl' | head -n 100000; cat fork; } > long
expect_exit 2 "$PROGRAM" --hops 20 -o long

# And however their lines end.
tr '\n' '\r' < long > long-cr
{ echo '# mixed'; printf '# endings\r\n'; cat long-cr; } > long-mixed
for name in long-cr long-mixed; do
  expect_exit 2 "$PROGRAM" --hops 20 -o "$name"
  "$PROGRAM" "$name" --print-rules | cmp - "$name"
done

# Any other file can be written, whether it's new or not.
"$PROGRAM" fork --hops 20 > expected
expect_exit 0 "$PROGRAM" - --hops 20 -o saved < fork
cmp saved expected
cat fork | expect_exit 0 "$PROGRAM" - --hops 20 -o piped
cmp piped expected
echo 'b -> a 100%' >> long
: > empty
"$PROGRAM" --tree elm > film
for other in long empty film; do
  expect_exit 0 "$PROGRAM" fork --hops 20 -o "$other"
  cmp "$other" expected
done

# So can a device or a pipe, which mustn't be read.
expect_exit 0 "$PROGRAM" fork --hops 20 -o /dev/null
expect_exit 0 "$PROGRAM" fork --hops 20 -o /dev/stdout
cmp out expected
"$PROGRAM" fork --hops 20 -o /dev/stdout >> out
cat expected expected | cmp - out
"$PROGRAM" fork --hops 20 -o /dev/fd/3 3> out
cmp out expected
"$PROGRAM" fork --hops 20 -o /dev/stdout | cmp - expected
mkfifo pipe
"$PROGRAM" fork --hops 20 -o pipe &
cmp pipe expected
wait $!

# An --out that can't be written has one exit code, wherever the rules come from.
ln -s loop loop
for unwritable in loop . nowhere/film fork/film "$(printf '%0300d' 0)"; do
  for rules in fork - --seed=2 --tree=elm; do
    expect_exit 3 "$PROGRAM" "$rules" --hops 20 -o "$unwritable" < fork
  done
  cat fork | expect_exit 3 "$PROGRAM" - --hops 20 -o "$unwritable"
done

# Rules that would fork almost forever make each output at the largest --hops, and no larger.
echo 'a -> a 99% left 20, a 99% right 30' > lively
for output in '' --play --still=end --cues; do
  expect_exit 0 "$PROGRAM" lively --hops 1000000 $output
  tail -n 1 out | grep -qE '</svg>| end$'
  for hops in 1000001 1000000000 99999999999999999999; do
    expect_exit 2 "$PROGRAM" lively --hops $hops $output
  done
done

expect_exit 2 "$PROGRAM" missing
expect_text err 'no such file or folder'

expect_exit 0 "$PROGRAM" --help
expect_text out usage
expect_text out '--calm N'
expect_text out '1 to 1000000'
