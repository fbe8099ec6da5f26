import test_tabs { open_tab, role }

test "a string can be plucked twice through the browser's own audio" with test_tabs {
  tab = open_tab("/")
  tab.click("Pluck middle C")
  tab.click("Pluck middle C")
  expect tab.count(role(:alert)) == 0
}
