#!/bin/sh
# Adds the package to a new program, as README.md says to, and releases that program.
#
# An importer proves the package's claims again. It doesn't get proofs/found/ or this machine's
# cache, so a proof that passes in this folder can still fail there and stop the release.
set -eu

package=$PWD
work=$(mktemp -d)
trap 'rm -rf "$work"' EXIT
export STET_CACHE="$work/cache"

# Prints the block of README.md that's in this language.
readme_block() { sed -n "/^\`\`\`$1\$/,/^\`\`\`\$/p" "$package/README.md" | sed '1d;$d'; }

stet new "$work/user" tool empty
cd "$work/user"
stet add "$package" lists/reorder

readme_block stet > src/main.stet
stet release
out/main > "$work/printed"
readme_block text | diff - "$work/printed"
