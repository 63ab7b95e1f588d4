#!/bin/sh
# Runs README.md's example in a new project, and compares its output with the one that's shown.
set -e
package=$PWD
folder=$(mktemp -d)
trap 'rm -r "$folder"' EXIT
block() { sed -n "/^\`\`\`$1\$/,/^\`\`\`\$/p" "$package/README.md" | sed '1d;$d'; }

stet new "$folder/audit" tool empty
cd "$folder/audit"
stet add "$package" audit/whenknown
block stet > src/main.stet
stet run src/main.stet > "$folder/printed"
block text | diff - "$folder/printed"
