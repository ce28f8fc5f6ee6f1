# Each script in test/ and slow/ begins by sourcing this file from the package's folder. It leaves
# the script in a new, empty program that has added the package, as a user's would.
set -eu

package=$PWD
work=$(mktemp -d)
trap 'rm -rf "$work"' EXIT

# Runs a command, and keeps what it prints in the file `report`. If it fails, so does the script.
quietly() {
  "$@" >report 2>&1 || { cat report; exit 1; }
}

# Makes a project of this name and kind, which is `tool` or `package`, and goes into it.
new_importer() {
  cd "$work"
  quietly stet new "$1" "$2" empty
  cd "$1"
  quietly stet add "$package" acme/wallgrid
}

new_importer app tool
