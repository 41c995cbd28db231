#!/bin/sh
# Runs README.md's example, which has to print what's shown there, apart from the times.
set -eu
readme="$(dirname "$0")/../README.md"

block() { sed -n "/^\`\`\`$1\$/,/^\`\`\`\$/p" "$readme" | grep -v '^```'; }
without_times() { sed -E 's/[0-9-]+T[0-9:.]+Z/DATE/; s/[0-9]+\.[0-9]{3}s/TIME/g'; }

mkdir bin
ln -s "$PROGRAM" bin/slate
block sh > example
block text | without_times > expected
PATH="$PWD/bin:$PATH" sh -e example > printed
without_times < printed | diff expected -
