#!/bin/sh
# Releases a program that uses the package, on a machine that didn't add it, as a user's CI would.
# That has neither proofs/ nor what `stet add` found, so it has to find each proof for itself.
# Run it from the project's top. It takes a few minutes.
set -eu

package=$PWD
scratch=$(mktemp -d)
trap 'rm -rf "$scratch"' EXIT
cd "$scratch"

export STET_CACHE="$scratch/first-cache"
stet new program tool empty
cd program
stet add "$package" geometry/projective
sed -n '/^```stet/,/^```$/p' "$package/README.md" | grep -v '^```' > src/main.stet

export STET_CACHE="$scratch/second-cache"
stet release src/main.stet --no-tests -o ../released
