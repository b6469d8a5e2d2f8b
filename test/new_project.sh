# Moves into a new project that has added the package, as a user's would. Scripts source this, and
# it has no #! line, so that it isn't run as a test. What `stet add` printed is left in `said`.

package=$(pwd)
project=$(mktemp -d)
trap 'rm -rf "$project"' EXIT
cd "$project"

# Says what went wrong, with all that the last command printed.
give_up() {
  echo "$1" >&2
  cat said >&2
  exit 1
}

stet new . tool empty > said 2>&1 || give_up "couldn't make a project"
stet add "$package" media/arrivals > said 2>&1 || give_up "couldn't add the package"
