# Helpers for the scripts that release a game. Each game is a new project in a temporary folder.

package=$PWD
folder=$(mktemp -d)
trap 'rm -rf "$folder"' EXIT

# `new_game KIND…` makes a project, adds the package as the README says, and goes into it.
new_game() {
  cd "$(mktemp -d "$folder/XXXXXX")"
  stet new game "$@"
  cd game
  stet add "$package" idle/fortunes
}

# `readme_block LANGUAGE N` prints the README's Nth block of code in that language.
readme_block() {
  awk -v fence='```'"$1" -v wanted="$2" '
    $0 == "```" { is_inside = 0 }
    is_inside { print }
    $0 == fence && ++count == wanted { is_inside = 1 }
  ' "$package/README.md"
}

# `run_readme_commands N` runs the README's Nth block of shell commands, in this shell.
run_readme_commands() {
  eval "$(readme_block sh "$1" | sed 's|PATH/TO/THIS/FOLDER|"$package"|')"
}

# `expect_output COMMAND…` fails unless the command succeeds and prints just what's on stdin.
expect_output() {
  "$@" < /dev/null > "$folder/output"
  diff - "$folder/output"
}

# `game_from FILE` makes a game whose main is one of the package's own programs, with the checks
# that those import.
game_from() {
  new_game tool empty
  as_game='s|^import fortunes|import idle/fortunes|'
  sed "$as_game" "$package/$1" > src/main.stet
  sed "$as_game" "$package/tests/checks.stet" > src/checks.stet
}

# `run_wasm FILE ARGUMENT…` runs a Wasm program. Node 22's fast calls can crash in its WASI.
run_wasm() {
  node --no-warnings --no-turbo-fast-api-calls -e '
    const args = process.argv.slice(1);
    const wasi = new (require("node:wasi").WASI)({ version: "preview1", args });
    const module = new WebAssembly.Module(require("node:fs").readFileSync(args[0]));
    process.exitCode = wasi.start(new WebAssembly.Instance(module, wasi.getImportObject()));
  ' "$@"
}
