#!/bin/sh
# Each program in README.md has to print just the block that follows it.
set -e
rm -rf tmp/readme
mkdir -p tmp/readme

# Inside the package, its name has no scope.
sed 's|newsroom/excerpts {|excerpts {|' README.md | awk '
  /^```stet$/ { file = "tmp/readme/example" ++count ".stet"; next }
  /^```text$/ { file = "tmp/readme/example" count ".txt"; next }
  /^```$/ { file = "" }
  file { print > file }
'

for source in tmp/readme/*.stet; do
  program="${source%.stet}"
  stet build "$source" --dev -o "$program"
  "$program" > "$program.printed"
  diff "$program.txt" "$program.printed"
done
