import test_tabs { css }
import ../helpers { choose, open_with, pictured }
import ../rules/samples { home }

with test_tabs

test "each routine marks its nights, and says where the child counts" {
  tab = open_with(home([("Ann", 30), ("Cy", 5)]), :nights)
  expect tab.is_visible("1 question left")
  tab.click("Weekends")
  expect tab.texts(css(".calendar [aria-pressed=true]")) == ["Fri", "Sat", "Fri", "Sat"]
  expect tab.texts(css(".note"))
    == ["Cy sleeps here 4 of 14 nights, which is less than half, and so counts at another home."]
  expect pictured(tab) == "Your household: Ann. Counted at another home: Cy."
  tab.click("School nights")
  expect tab.texts(css(".note"))
    == ["Cy sleeps here 10 of 14 nights, which is more than half, and so counts here."]
  tab.click("Every night")
  expect tab.texts(css(".note")) == ["Cy sleeps here every night, and so counts here."]
  expect not tab.is_visible("1 question left")
}

test "an even split waits for the address, and one more night overrules it" {
  tab = open_with(home([("Ann", 30), ("Cy", 5)]), :nights)
  tab.click("Every other week")
  expect tab.count(css(".note")) == 0 and tab.is_visible("1 question left")
  choose(tab, "Cy", "No")
  expect tab.texts(css(".note"))
    == ["Cy sleeps here 7 of 14 nights, and counts at the address that the school or doctor has."]
  tab.click("Wednesday, week 2")
  expect tab.texts(css(".note"))
    == ["Cy sleeps here 8 of 14 nights, which is more than half, and so counts here."]
  tab.click("Wednesday, week 2")
  expect tab.is_checked("No")
}

test "the first night that's marked is the only one" {
  tab = open_with(home([("Ann", 30), ("Cy", 5)]), :nights)
  tab.click("Wednesday, week 2")
  expect tab.texts(css(".calendar [aria-pressed=true]")) == ["Wed"]
}

test "an 18-year-old isn't asked about nights" {
  tab = open_with(home([("Ann", 40), ("Bo", 18)]), :nights)
  expect tab.is_visible("Nobody you’ve listed is under 18, so there’s nothing to ask here.")
}
