# Helpers for the scripts that release a game. Each game is a new project in a temporary folder.

package=$PWD
folder=$(mktemp -d)
trap 'rm -rf "$folder"' EXIT

# `new_game KIND…` makes a project, adds the package as the README says, and goes into it.
new_game() {
  cd "$(mktemp -d "$folder/XXXXXX")"
  stet new game "$@"
  cd game
  stet add "$package" idle/fortunes
}

# `readme_block LANGUAGE N` prints the README's Nth block of code in that language.
readme_block() {
  awk -v fence='```'"$1" -v wanted="$2" '
    $0 == "```" { is_inside = 0 }
    is_inside { print }
    $0 == fence && ++count == wanted { is_inside = 1 }
  ' "$package/README.md"
}

# `expect_output COMMAND…` fails unless the command succeeds and prints just what's on stdin.
expect_output() {
  "$@" < /dev/null > "$folder/output"
  diff - "$folder/output"
}
