#!/bin/sh
# Proves the README's example as a user's own program, which proves this package's claims again
# without its saved proofs. Run it from the package's folder.
set -e
package=$PWD
folder=$(mktemp -d)
trap 'rm -rf "$folder"' EXIT

stet new "$folder/user" tool empty
cd "$folder/user"
stet add "$package" show/sparktowers
rm -f src/main.tests
sed -n '/^```stet$/,/^```$/p' "$package/README.md" | grep -v '^```' > src/main.stet
stet run src/main.stet
stet prove
