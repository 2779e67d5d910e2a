# A script reads this with `.`, from the package's folder. It moves the script into a new project
# that has added the package, as a user's would, and removes that project when the script ends.

package=$PWD
project=$(mktemp -d)
trap 'rm -rf "$project"' EXIT
cd "$project"
stet new . tool empty >/dev/null
stet add "$package" net/lanepicker >/dev/null

fail() {
  echo "$1" >&2
  exit 1
}
