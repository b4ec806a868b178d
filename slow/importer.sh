#!/bin/sh
# Runs each of the README's examples as a user's own program, and checks what it prints. Then it
# proves that program, and so this package's claims without their saved proofs. Run it from the
# package's folder.
set -e
package=$PWD
folder=$(mktemp -d)
trap 'rm -rf "$folder"' EXIT

stet new "$folder/user" tool empty
cd "$folder/user"
stet add "$package" show/sparktowers
rm -f src/main.tests

# A track named Flute, which plays one quarter note.
printf 'MThd\0\0\0\6\0\0\0\1\0\140MTrk\0\0\0\24\0\377\3\5Flute\0\220\105\177\140\105\0\0\377\57\0' > tune.mid

# Prints one of the README's blocks of code, given its language and its number among those.
block() {
  awk -v opening="\`\`\`$1" -v wanted="$2" \
    '/^```/ { inside = $0 == opening && ++seen == wanted; next } inside' "$package/README.md"
}

for example in $(seq "$(grep -c '^```stet$' "$package/README.md")"); do
  block stet "$example" > src/main.stet
  stet needs --fix
  stet run src/main.stet > "$folder/printed"
  block text "$example" | diff - "$folder/printed"
  stet prove
done
