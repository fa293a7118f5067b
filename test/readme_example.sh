#!/bin/sh
# Runs README.md's example, and checks that it prints what README.md says.
set -eu

# Prints the README's block in this language.
block() { sed -n "/^\`\`\`$1\$/,/^\`\`\`\$/p" README.md | sed '1d;$d'; }

# Inside its own folder, the package is imported without a scope.
mkdir -p tmp
trap 'rm -f tmp/readme_example.stet' EXIT
block stet | sed 's|^import local/jobring|import jobring|' > tmp/readme_example.stet

printed=$(stet run tmp/readme_example.stet)
if [ "$printed" != "$(block text)" ]; then
  printf 'the example printed:\n%s\n' "$printed"
  exit 1
fi
