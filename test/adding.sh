#!/bin/sh
# Adds the package to a new program, as a user would. `must not panic` makes `stet add` prove the
# package's claims, and it doesn't get proofs/, so each has to be found with an empty cache.
set -eu

package=$PWD
scratch=$(mktemp -d)
trap 'rm -rf "$scratch"' EXIT
cd "$scratch"
export STET_CACHE="$scratch/cache"

stet new program tool empty
cd program
stet add "$package" geometry/projective > ../told 2>&1 || { cat ../told; exit 1; }
if grep -E 'panic|unproved|may not terminate' ../told; then
  echo "whoever adds the package is warned of that" >&2
  exit 1
fi

# Each of the README's examples has to print what its comments say.
awk '/^```$/ { file = "" } file { print > file } /^```stet/ { file = "../example-" ++n }' \
  "$package/README.md"
for example in ../example-*; do
  cp "$example" src/main.stet
  sed -n 's|.*Console.print.*  // ||p' src/main.stet > ../expected
  stet run src/main.stet > ../printed
  diff ../expected ../printed
done
