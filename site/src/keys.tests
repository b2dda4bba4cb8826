import test_tabs { open_tab, role }

with test_tabs

test "keys set the speed and open the help" {
  tab = open_tab("/")
  tab.press("3")
  expect tab.attribute("Gallop", "aria-pressed") == "true"
  tab.press("?")
  expect tab.has_text(role(:dialog), "wash his gun at every change of color")
}
