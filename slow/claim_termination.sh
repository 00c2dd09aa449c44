#!/bin/sh
# Releases programs that claim that their calls of this package terminate. Such a release proves
# much of the package again, without proofs/found/, so a proof that only just passes in the gate can
# fail here. Run it from the project's folder. It takes several minutes.
set -e

package=$PWD
folder=$(mktemp -d)
trap 'rm -rf "$folder"' EXIT
failed=

# A user starts with no proofs, and this machine's cache may have some that they wouldn't find.
export STET_CACHE="$folder/cache"

# Takes a name and what the program should print, and reads the program from standard input.
release() {
  mkdir "$folder/$1"
  cd "$folder/$1"
  program=$(cat)
  stet new . tool empty > /dev/null
  stet add "$package" local/lof > /dev/null
  printf '%s\n' "$program" > src/main.stet
  if stet release > log 2>&1 && [ "$(out/main)" = "$2" ]; then
    echo "$1: passed"
  else
    cat log
    failed="$failed $1"
  fi
}

# Takes a call, its arguments, `edit` if it edits, and how many of two readings it leaves.
release_call() {
  case $2 in
    *apart*) fails="fails lof.InvalidDistance" ;;
    *) fails= ;;
  esac

  release "$1" "$4" <<END
import local/lof { Detector, Id }

fn apart(a: F64, b: F64) -> F64 { (a - b).abs() }

fn call($3 readings: Detector<F64>, id: Id) $fails {
  claim terminates

  _ = readings.$1($2)
}

fn main() {
  var readings = Detector<F64>.new(2)
  id = readings.insert(1.0, apart)
  _ = readings.insert(2.0, apart)
  call($3 readings, id)
  Console.print("{readings.size()}")
}
END
}

release_call remove "id, apart" edit 1
release_call insert "3.0, apart" edit 3
release_call offer "3.0, 5.0, apart" edit 3
release_call check "3.0, apart" "" 2
release_call check_list "[3.0, 9.0], 1, apart" "" 2
release_call outliers 1 "" 2
release_call explain id "" 2
release_call score id "" 2
release_call get id "" 2
release_call duplicates_of id "" 2
release_call rescored "" "" 2
release_call size "" "" 2

# The proofs are made again for each type of item and each distance function.
release words 2 <<'END'
import local/lof { Detector, Id, InvalidDistance }

data Blank {}

fn apart(a: Text, b: Text) -> F64 {
  if a.is_empty() or b.is_empty() { fail Blank {} }
  F64((a.size - b.size).abs())
}

fn swap_in(edit words: Detector<Text>, id: Id, word: Text) fails InvalidDistance | Blank {
  claim terminates

  _ = words.remove(id, apart)
  _ = words.check(word, apart)
  _ = words.check_list([word], 1, apart)
  if words.offer(word, 3.0, apart) is :turned_away(odd, _) { _ = words.insert(odd, apart) }
}

fn main() {
  var words = Detector<Text>.new(2, smallest_distance: 1.0)
  id = words.insert("ox", apart)
  _ = words.insert("bee", apart)
  swap_in(edit words, id, "heron")
  Console.print("{words.size()}")
}
END

[ -z "$failed" ] || { echo "Failed:$failed"; exit 1; }
