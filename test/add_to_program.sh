#!/bin/sh
# Adds the package to a new program, as a user would, and runs the README's examples there. An import
# that starts at the project's root passes every other test, and only breaks here.
set -eu

package=$PWD
scratch=$(mktemp -d)
trap 'rm -rf "$scratch"' EXIT

# Prints one of the README's blocks of code, given its language and its number among those.
readme_block() {
  awk -v fence="\`\`\`$1" -v number="$2" '
    inside && /^```/ { exit }
    inside { print }
    $0 == fence && ++seen == number { inside = 1 }
  ' "$package/README.md"
}

cd "$scratch"
stet new program tool empty
cd program
stet add "$package" upkeep/renewals

for number in 1 2 3; do
  readme_block stet "$number" > src/main.stet
  readme_block text "$number" > ../promised.txt
  test -s ../promised.txt

  stet build src/main.stet --dev -o ../example
  ../example > ../printed.txt
  diff ../promised.txt ../printed.txt
done
