#!/bin/sh
# Adds this package to a new project, as a user would. An import that starts with / compiles here,
# but not there. slow/release.sh goes on to release such projects, which is too slow for the gate.

set -eu
package=$(cd "$(dirname "$0")/.." && pwd)
work=$(mktemp -d)
trap 'rm -rf "$work"' EXIT

stet new "$work/editor" tool empty
cd "$work/editor"
stet add "$package" turtle/tidier
