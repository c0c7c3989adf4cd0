#!/bin/sh
# Callers copy README.md's examples. So each has to be a file in examples/, where tests can reach it,
# and has to print what the comments beside its prints say.
set -eu

mkdir -p tmp
folder=$(mktemp -d tmp/readme.XXXXXX)
trap 'rm -r "$folder"' EXIT

# Inside the package, it's imported without its scope.
sed 's,^import keyboard/buddy,import buddy,' README.md | awk -v folder="$folder" '
  /^```$/ { file = "" }
  file { print > file }
  /^```stet$/ { file = folder "/line." NR }'

for example in examples/*.stet; do
  shown=
  for block in "$folder"/line.*; do
    if cmp -s "$block" "$example"; then shown=$block; fi
  done
  [ -n "$shown" ] || { echo "README.md doesn't show $example as it is"; exit 1; }

  stet run "$example" > "$folder/printed"
  sed -n 's,^ *Console\.print(.*)  // ,,p' "$shown" | diff - "$folder/printed"
  rm "$shown"
done

for block in "$folder"/line.*; do
  [ ! -e "$block" ] || { echo "README.md's example at line ${block##*.} isn't in examples/"; exit 1; }
done
