import test_tabs { open_tab }
import ./clerk { heading, new_kindergartner, tap }

with test_tabs

test "one question shows at a time, until there's a desk" {
  tab = new_kindergartner()
  expect heading(tab) == "Did you bring a current lease or utility bill in your name?"
  tap(tab, ["Yes, it’s here", "Yes, it’s here"])
  expect heading(tab) == "Desk 3, beside the sandbox"
}

test "a double tap doesn't answer the next question too" {
  tab = open_tab("/")
  tab.click("Don’t know")
  tab.click("Don’t know")
  expect heading(tab) == "Which part of town are you coming from?"
}
