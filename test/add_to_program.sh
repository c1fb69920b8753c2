#!/bin/sh
# Adds the package to a new program, as a user would, and runs the README's example there. An import
# that starts at the project's root passes every other test, and only breaks here.
set -eu

package=$PWD
scratch=$(mktemp -d)
trap 'rm -rf "$scratch"' EXIT

# Prints the README's first block of code in this language.
readme_block() {
  awk -v fence="\`\`\`$1" '
    inside && /^```/ { exit }
    inside { print }
    $0 == fence { inside = 1 }
  ' "$package/README.md"
}

cd "$scratch"
stet new program tool empty
cd program
stet add "$package" upkeep/renewals

readme_block stet > src/main.stet
readme_block text > ../promised.txt
test -s ../promised.txt

stet build src/main.stet --dev -o ../example
../example > ../printed.txt
diff ../promised.txt ../printed.txt
