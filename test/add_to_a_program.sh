#!/bin/sh
# Adds this package to a new program, and checks that its user isn't warned of a loop or a recursion
# that may not terminate.
set -e

package=$PWD
folder=$(mktemp -d)
trap 'rm -rf "$folder"' EXIT

cd "$folder"
stet new . tool empty > /dev/null
report=$(stet add "$package" local/lof 2>&1) || { echo "$report"; exit 1; }
echo "$report"
case $report in
  *terminate*) exit 1 ;;
esac
