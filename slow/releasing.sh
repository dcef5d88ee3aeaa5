#!/bin/sh
# Releases the README's examples on a machine that didn't add the package, as a user's CI would.
# That has neither proofs/ nor what `stet add` found, so it has to find each proof for itself.
# Run it from the project's top. It takes a few minutes.
set -eu

package=$PWD
scratch=$(mktemp -d)
trap 'rm -rf "$scratch"' EXIT
cd "$scratch"

export STET_CACHE="$scratch/first-cache"
stet new program tool empty
cd program
stet add "$package" geometry/projective
awk '/^```$/ { file = "" } file { print > file } /^```stet/ { file = "../example-" ++n }' \
  "$package/README.md"

export STET_CACHE="$scratch/second-cache"
for example in ../example-*; do
  cp "$example" src/main.stet
  rm -rf "$STET_CACHE" proofs
  stet release src/main.stet --no-tests -o ../released
done
