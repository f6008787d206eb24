import ./analyst { Analyst, down, right, up }

// Files three excerpts under Cost, and moves the focus to them.
fn after(keys: Str) -> Analyst {
  var analyst = Analyst.new("id,respondent,text\n1,Ann,One. Two. Three.")
  analyst.press("sCost\r{right}s\r{right}s\r2\t")
  analyst.press(keys)
  analyst
}

test "the marked excerpts are split off, or else the selected one" {
  expect after(" {down} xRent\r").filed()
    == "Cost: supports Two. | Rent: supports One. supports Three."
  expect after("{down}xRent\r").filed()
    == "Cost: supports One. supports Three. | Rent: supports Two."
}

test "excerpts are moved, unfiled and given another stance" {
  expect after("  mRent\r").filed() == "Cost: supports Three. | Rent: supports One. supports Two."
  expect after("{down}{down}dd").filed() == "Cost: supports One."
  expect after("  o").filed() == "Cost: opposes One. opposes Two. supports Three."
  expect after("  n").filed() == "Cost: neutral One. neutral Two. supports Three."
  expect after("  os").filed() == "Cost: supports One. supports Two. supports Three."
}

test "once the last excerpt is unfiled, its response is waiting again" {
  analyst = after("   d")
  expect analyst.sees("Nothing is filed directly") and analyst.sees("1 unfiled")
}

test "marks don't carry over to another theme, or past an undo" {
  expect after("xRent\r \t{up}").app.marking.marked.is_empty()
  expect after("d u").app.marking.marked.is_empty()
}

test "c chooses a quotation, and drops it again" {
  expect after("c").sees("supports ★ quoted · 1 · Ann")
  expect not after("cc").sees("quoted")
}

test "Enter shows an excerpt in its response" {
  analyst = after("{down}\r")
  expect analyst.app.screen is :responses and analyst.selected_text() == "Two."
}
