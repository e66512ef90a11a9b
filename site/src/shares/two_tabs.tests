// A bill whose form is open while another tab changes the draft.
import test_tabs { css, open_tab }
import ../helpers { correct_age, open_with, remove_person }
import ./housemates { box, enter_bill, housemates, in_row_of, previewed, sharing_rent, whole_bill }

with test_tabs

test "an open form follows the adults that another tab leaves" {
  tab = open_with(housemates(), :costs)
  enter_bill(tab, "Bo", "Utilities", "90", "Once a month")
  other = open_tab("/?step=people")
  remove_person(other, "Cy")
  expect previewed(tab) == ["Ann $45.00", "Bo $45.00"]
  correct_age(other, "Bo", "17")
  before = tab.stored(:local, "draft")
  tab.click("Save cost")
  expect tab.has_text(css("dialog .danger"), "This bill can no longer be split.")
  expect tab.stored(:local, "draft") == before
}

test "when two tabs edit one bill, the last to save wins, and the bill is counted once" {
  first = open_with(sharing_rent(), :costs)
  second = open_tab("/?step=costs")
  first.click(in_row_of("Ann", "Edit Rent or mortgage"))
  first.type(whole_bill, "900")
  second.click(in_row_of("Bo", "Edit Rent or mortgage"))
  second.click(box)
  is_split_last = each(true, false)
  for tab in if is_split_last { [second, first] } else { [first, second] } {
    tab.click("Save cost")
  }

  for tab in [first, second] {
    expect tab.texts(css(".monthly strong")).join(" ")
      == if is_split_last { "$300.00 $300.00 $300.00" } else { "$1,500.00" }
  }
}
