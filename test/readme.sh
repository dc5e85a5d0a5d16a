#!/bin/sh
# Builds each example in README.md and runs it, so that no advice there is broken or slow, and each
# prints what's shown in the text block after it.
set -eu

folder=tmp/readme
rm -rf "$folder"
mkdir -p "$folder"

# Inside the package, its own name stands for the one that a user gives it.
awk -v folder="$folder" '
  /^```stet/ { example = folder "/line_" NR; file = example ".stet"; next }
  /^```text/ { file = example ".shown"; next }
  /^```/ { file = "" }
  file { sub("local/unstutter", "unstutter"); print > file }
' README.md

for example in "$folder"/*.stet; do
  stet build "$example" -o "$folder/example"
  timeout 1 "$folder/example" > "$folder/printed" || {
    echo "$example failed, or took over a second"
    exit 1
  }

  diff "${example%.stet}.shown" "$folder/printed" || {
    echo "$example doesn't print what README.md shows"
    exit 1
  }
done

rm -r "$folder"
