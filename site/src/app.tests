import test_tabs { css, open_tab, role }

test "a string can be plucked twice through the browser's own audio" with test_tabs {
  tab = open_tab("/")
  tab.click("Pluck middle C")
  tab.click("Pluck middle C")
  expect tab.count(role(:alert)) == 0
}

test "the harp has 47 strings, from C up to G" with test_tabs {
  tab = open_tab("/")
  expect tab.texts(css(".string")).join("") == "CDEFGAB".repeat(6) + "CDEFG"
}
