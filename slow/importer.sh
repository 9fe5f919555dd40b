#!/bin/sh
# A program that imports this package proves the package's claims again, by stricter rules than the
# package's own `stet prove` has. This adds the package to a new program, and proves that. It takes
# a few minutes. Run it after changing a claim, a definition, or the code of `evaluate` or `compare`.
set -eu

package=$(cd "$(dirname "$0")/.." && pwd)
folder=$(mktemp -d)
trap 'rm -rf "$folder"' EXIT

stet new "$folder/importer" tool empty > /dev/null
cd "$folder/importer"
stet add "$package" search/relevance > /dev/null

# Proves the program that's on standard input.
expect_proved() {
  echo "$1"
  cat > src/main.stet
  stet prove --thorough
}

expect_proved "a program whose one claim isn't about the package" <<'END'
import search/relevance { Judgments, Results, compare }

fn page_size(wanted: Int) -> Int {
  claim result <= 5

  min(wanted, 5)
}

fn main() {
  var results = Results.new()
  results.add("tea", ["mug"])
  Console.print("{compare(results, results, Judgments.new(3), :precision(page_size(9))).verdict}")
}
END
