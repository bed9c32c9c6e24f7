#!/bin/sh
set -e
. test/helpers/games.sh

# The README's web page is made, built and released as it's shown.
cd "$folder"
run_readme_commands 2
test -d site/src || { echo "the README shows no web page"; exit 1; }
readme_block stet 5 > site/src/hoard.stet
readme_block stet 6 > site/src/app.stet
stet build
stet release
ls site/dist/assets/hoard-*.wasm

cat > site/src/app.tests <<'END'
import test_tabs { BrowserTab, css, open_tab, wait }

with test_tabs

// Makes these clicks with no pause between them, and returns the fortune and the notice.
fn after_clicks(tab: BrowserTab, labels: [Str]) -> List<Text> {
  for label in labels { tab.click(label) }
  wait(1s)
  tab.texts(css("h1, p"))
}

test "the fortune is kept from one click to the next, and no quick click is lost" {
  tab = open_tab("/")
  expect after_clicks(tab, []) == ["1.00K gold", ""]
  expect after_clicks(tab, ["Earn"]) == ["3.02K gold", ""]
  expect after_clicks(tab, ["Earn", "Earn", "Save", "Earn"]) == ["82.0K gold", ""]
  expect tab.stored(:local, "gold") == "27325"
}

test "a save is loaded on the next visit" {
  tab = open_tab("/")
  expect after_clicks(tab, ["Earn", "Save"]) == ["3.02K gold", "Saved."]
  tab.reload()
  expect after_clicks(tab, ["Load"]) == ["3.02K gold", "Loaded."]
}

test "a save that's missing, damaged or refused leaves the fortune alone" {
  tab = open_tab("/")
  expect after_clicks(tab, ["Earn", "Load"]) == ["3.02K gold", "There's no save."]
  tab.store(:local, "gold", "12x")
  expect after_clicks(tab, ["Load"]) == ["3.02K gold", "The save is damaged."]
  tab.set_storage_full(true)
  expect after_clicks(tab, ["Save"]) == ["3.02K gold", "The browser couldn't save it."]
}

// As JavaScript, this would take minutes, and so run out of time.
test "a million digits are loaded, earned on and saved" {
  tab = open_tab("/")
  tab.store(:local, "gold", "123".repeat(333_333) + "0")
  expect after_clicks(tab, ["Load", "Earn", "Save"]) == ["3.69e999999 gold", "Saved."]
  expect tab.stored(:local, "gold") == "369".repeat(333_332) + "3715"
}
END
stet test
