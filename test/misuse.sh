#!/bin/sh
# The proofs take it that a block comes back once, with its own size, and that there's one of each
# allocator. No claim says so: it's up to the types. So a caller's misuse mustn't compile.
set -eu

mkdir -p tmp
folder=$(mktemp -d tmp/misuse.XXXXXX)
trap 'rm -r "$folder"' EXIT

# Checks a program that holds a block, and then runs the given lines.
check() {
  {
    echo 'import buddy { Allocator, Block }'
    echo 'fn main() {'
    echo '  var allocator = Allocator.new(1024)'
    echo '  var block: Block = allocator.allocate(256)'
    printf '  %s\n' "$@"
    echo '}'
  } > "$folder/main.stet"
  stet check "$folder/main.stet" > "$folder/report" 2>&1
}

give_up() {
  echo "$1"
  cat "$folder/main.stet" "$folder/report"
  exit 1
}

# Takes the error that's expected, and then the lines.
refused() {
  error=$1
  shift
  if check "$@"; then give_up "this misuse compiled:"; fi
  grep -q "error: $error:" "$folder/report" || give_up "this misuse didn't get $error:"
}

check 'allocator.free(block)' || give_up "a proper use didn't compile:"

refused use-after-move 'allocator.free(block)' 'allocator.free(block)'
refused unmet-trait 'allocator.free(copy block)' 'allocator.free(block)'
refused private-field 'block.size = 512' 'allocator.free(block)'
refused private-field 'block.offset = 256' 'allocator.free(block)'
refused private-field 'allocator.free(Block { offset: 256, size: 256, owner: 0 })'
refused unmet-trait 'var twin = copy allocator' 'twin.free(block)' '_ = allocator.allocate(256)'

# Resizing leaves nobody with the old size, and can't bring back a block that has been freed.
check 'allocator.resize(edit block, 768)' 'allocator.free(block)' ||
  give_up "a proper resize didn't compile:"

refused use-after-move 'var earlier = block' 'allocator.resize(edit block, 768)' \
  'allocator.free(earlier)'
refused use-after-move 'allocator.free(block)' 'allocator.resize(edit block, 768)'
refused not-public 'allocator.free(allocator.block_at(0, 768))'

# Nor does swapping leave anybody with the old block.
check 'allocator.swap(edit block, 768)' 'allocator.free(block)' ||
  give_up "a proper swap didn't compile:"

refused use-after-move 'var earlier = block' 'allocator.swap(edit block, 768)' \
  'allocator.free(earlier)'
refused use-after-move 'allocator.free(block)' 'allocator.swap(edit block, 768)'
