import test_tabs { css }
import ../helpers { open_with, pictured }
import ../rules/example
import ../rules/samples { home }

with test_tabs

test "each household has a table, and a visiting child has none" {
  tab = open_with(example.draft(), :people)
  expect pictured(tab)
    == "Your household: Dana, Ruth, Luis, Nia, Leo. Separate household: Marcus, Priya. Counted at another home: Sofia."
  expect tab.texts(css(".sitter.is-own text")) == ["Dana", "Luis", "Ruth", "Nia", "Leo"]
  expect tab.count(css(".cloth")) == 2
}

test "nobody is called separate before their questions are answered" {
  tab = open_with(home([("Ann", 30), ("Bo", 40), ("Cy", 5)]), :people)
  expect pictured(tab) == "Your household: Ann. Not placed yet: Bo, Cy."
}
