#!/bin/sh
# Adds the library to a new project, as its users would, and runs README.md's sample there.
set -eu

library=$(cd "$(dirname "$0")/.." && pwd)
folder=$(mktemp -d)
trap 'rm -rf "$folder"' EXIT
cd "$folder"

stet new payroll tool empty > /dev/null
cd payroll
stet add "$library" typhoon/attendance

cp "$library/examples/storm.json" src/
sed -n '/^```stet$/,/^```$/p' "$library/README.md" | grep -v '^```' > src/main.stet
cat >> src/main.stet <<'END'

const example: [u8] = embed "storm.json"

fn main() { print_totals(example.utf8_lossy()) }
END

stet run > totals
printf 'mei 2850.00\njun 2100.00\n' | diff - totals

# Checks that the compiler refuses a user's expression, with the given error.
expect_error() {
  printf 'import typhoon/attendance\n\nfn main() { _ = attendance.%s }\n' "$2" > src/main.stet
  if stet check > verdict 2>&1 || ! grep -qF "error: $1" verdict; then
    echo "$2: expected the error $1, but got: $(cat verdict)"
    exit 1
  fi
}

# A place that's built from raw text would match none of those that were read.
expect_error type-mismatch 'Area.county("Taipei")'
expect_error private-field 'District { county: "Taipei", name: "Xinyi" }'
