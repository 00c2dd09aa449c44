#!/bin/sh
# Releases a program that claims that its call of remove terminates.
# Run it from the project's folder. It takes a few minutes.
set -e

package=$PWD
folder=$(mktemp -d)
trap 'rm -rf "$folder"' EXIT

cd "$folder"
stet new . tool empty
stet add "$package" local/lof
cat > src/main.stet <<'END'
import local/lof { Detector, Id, InvalidDistance }

fn apart(a: F64, b: F64) -> F64 { (a - b).abs() }

fn forget(edit readings: Detector<F64>, id: Id) fails InvalidDistance {
  claim terminates

  _ = readings.remove(id, apart)
}

fn main() {
  var readings = Detector<F64>.new(2)
  id = readings.insert(1.0, apart)
  _ = readings.insert(2.0, apart)
  forget(edit readings, id)
  Console.print("{readings.size()}")
}
END

stet release
test "$(out/main)" = 1
