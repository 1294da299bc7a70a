#!/bin/sh
# Follows README.md's steps as a newcomer would, and checks that the files hold what it shows.
# Run it from the package's folder. It takes about a minute whenever the code has changed.
set -eu

package=$PWD
work=$(mktemp -d)
trap 'rm -rf "$work"' EXIT
cd "$work"

# Prints the Nth of README.md's blocks in a language.
block() {
  awk -v fence="\`\`\`$1" -v n="$2" '
    $0 == "```" { inside = 0 }
    inside { print }
    $0 == fence && ++seen == n { inside = 1 }' "$package/README.md"
}

eval "$(block sh 1 | sed 's/DIR/"$package"/')"
{ sed 's/may run nothing/may edit reports/' package.stet; echo "  may use files"; } > ../package.stet
mv ../package.stet package.stet
block stet 1 > src/main.stet
eval "$(block sh 2)"

block text 1 | diff - reports/overview.txt
block text 2 > ../table.txt
tail -n 5 reports/EM-200.txt | diff ../table.txt -
