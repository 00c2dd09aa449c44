#!/bin/sh
# Releases a program that imports this package. Such a release proves the package's preconditions
# again, for the program's own items and distance functions, so it can fail where the gate passes.
# Run it from the project's folder. It takes a minute or two.
set -e

package=$PWD
folder=$(mktemp -d)
trap 'rm -rf "$folder"' EXIT

cd "$folder"
stet new . tool empty
stet add "$package" local/lof
cat > src/main.stet <<'END'
import local/lof { Detector }

fn logged(a: Text, b: Text) -> F64 {
  Log.line("comparing {a} and {b}")
  F64((a.size - b.size).abs())
}

fn main() {
  var words = Detector<Text>.new(1)
  first = words.insert("a", logged)
  _ = words.insert("bee", logged)
  _ = words.remove(first, logged)

  var coarse = Detector<Text>.new(1, smallest_distance: 2.0)
  for word in ["a", "a", "heron"] { _ = coarse.insert(word, logged) }
  Console.print("{words.outliers(1).size} left, top score {coarse.outliers(1)[0].score}")
}
END

stet release
test "$(out/main)" = "1 left, top score 2"
