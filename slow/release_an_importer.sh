#!/bin/sh
# Releases a program that imports this package. Such a release proves the package's preconditions
# again, for the program's own items and distance functions, so it can fail where the gate passes.
# Run it from the project's folder. It takes a few minutes.
set -e

package=$PWD
folder=$(mktemp -d)
trap 'rm -rf "$folder"' EXIT

cd "$folder"
stet new . tool empty
stet add "$package" local/lof
cat > src/main.stet <<'END'
import local/lof { Detector }

fn logged(a: Text, b: Text) -> F64 {
  Log.line("comparing {a} and {b}")
  F64((a.size - b.size).abs())
}

fn apart(a: F64, b: F64) -> F64 { (a - b).abs() }

fn main() {
  var words = Detector<Text>.new(1)
  first = words.insert("a", logged)
  _ = words.insert("bee", logged)
  _ = words.remove(first, logged)

  var coarse = Detector<Text>.new(1, smallest_distance: 2.0)
  for word in ["a", "a", "heron"] { _ = coarse.insert(word, logged) }
  Console.print("{words.outliers(1).size} left, top score {coarse.outliers(1)[0].score}")

  oddest = coarse.check_list(["b", "kingfisher"], 1, logged)[0]
  is_let_in = coarse.offer("ox", 3.0, logged) is :let_in(_, _)
  Console.print("{coarse.check("b", logged).score} {oddest.position} {is_let_in}")

  // More of the claims are proved again for a function that has no effects.
  var numbers = Detector<F64>.new(1)
  _ = numbers.offer(1.0, 3.0, apart)
  Console.print("{numbers.check(2.0, apart).score} {numbers.check_list([2.0], 1, apart).size}")

  _ = numbers.insert(2.0, apart)
  Console.print("{coarse.keep_newest(1, logged).size} {numbers.keep_newest(1, apart)[0].item}")
}
END

stet release
test "$(out/main)" = "1 left, top score 2
1 1 true
1 1
3 1"
