#!/bin/sh
# Runs and proves each of the README's examples as a user's own program, which proves this package's
# claims again without its saved proofs. Run it from the package's folder.
set -e
package=$PWD
folder=$(mktemp -d)
trap 'rm -rf "$folder"' EXIT

stet new "$folder/user" tool empty
cd "$folder/user"
stet add "$package" show/sparktowers
rm -f src/main.tests

# A track named Flute, which plays one quarter note.
printf 'MThd\0\0\0\6\0\0\0\1\0\140MTrk\0\0\0\24\0\377\3\5Flute\0\220\105\177\140\105\0\0\377\57\0' > tune.mid

for example in $(seq "$(grep -c '^```stet$' "$package/README.md")"); do
  awk -v wanted="$example" '/^```/ { inside = /stet$/ && ++seen == wanted; next } inside' \
    "$package/README.md" > src/main.stet
  stet needs --fix
  stet run src/main.stet
  stet prove
done
