#!/bin/sh
# A copy of a heap would hand out the same excerpts as the original, for other words. So a program
# may move a heap, but one that copies it mustn't compile.
set -e
mkdir -p tmp

# Checks a program that runs the given statement, and then goes on using `heap`.
check() {
  cat > tmp/no_copies.stet <<END
import excerpts { StringHeap }

fn main() {
  var heap = StringHeap.new()
  $1
  denial = heap.add("I deny it")
  heap = saved
  _ = heap.add("I did it")
  Console.print(heap.get(denial) else "")
}
END
  stet check tmp/no_copies.stet > tmp/no-copies.txt 2>&1
}

refuses() {
  if check "$1"; then echo "this compiled: $1"; exit 1; fi
  grep -q "can't be copied" tmp/no-copies.txt || { cat tmp/no-copies.txt; exit 1; }
}

check "saved = replace(edit heap, StringHeap.new())" || { cat tmp/no-copies.txt; exit 1; }
refuses "saved = copy heap"
refuses "var saved = heap"
