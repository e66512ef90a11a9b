import test_tabs { css }
import ../helpers { in_card, open_with }
import ../rules/example
import ../rules/samples { home, nights }

with test_tabs

test "each grouping is explained, with the rule behind it" {
  tab = open_with(example.draft(), :households)
  expect tab.texts(css("h2")) == [
    "Your household: 5 people",
    "Separate household: Marcus and Priya",
    "Counted at another home",
  ]
  expect tab.texts(css("section li p")) == [
    "Dana is applying.",
    "Luis and Dana are a couple.",
    "Nia is under 22 and lives with a parent, Dana. That counts even though they buy food separately.",
    "Leo is under 22 and lives with a parent, Dana.",
    "Leo sleeps here 10 of 14 nights, which is more than half, and so counts here.",
    "Ruth buys food with Dana.",
    "Priya and Marcus are a couple.",
    "Sofia sleeps here 4 of 14 nights, which is less than half, and so counts at another home.",
  ]
  expect tab.texts(in_card("Your household", ".badge"))
    == ["Rule 2: Couples", "Rule 3: Parents", "Rule 3: Parents", "Rule 1: Nights", "Rule 5: Food"]
  expect tab.texts(css(".apart")) == [
    "Marcus is Dana’s brother or sister, which isn’t enough by itself.",
    "Priya is Dana’s friend or housemate, which isn’t enough by itself.",
  ]
}

test "the adult who looks after a member is explained by the care rule" {
  var draft = home([("Ann", 18), ("Bo", 17), ("Cy", 60)])
  draft.relate(1, :partner, 0)
  draft.relate(2, :housemate, 0)
  draft.rule_out_parents(1, [2])
  draft.shop_alone(2)
  draft.update(1, bo => (bo.nights, bo.caregiver) = (nights(14), 2))
  tab = open_with(draft, :households)
  expect tab.texts(css("section li p")) == [
    "Ann is applying.",
    "Bo and Ann are a couple.",
    "Cy looks after Bo, who has no parent here.",
  ]
  expect tab.texts(css(".badge")) == ["Rule 2: Couples", "Rule 4: Care"]
}

test "nothing is decided while questions are open, and each links to its step" {
  tab = open_with(home([("Ann", 40), ("Bo", 30)]), :households)
  expect tab.texts(css("h2")) == ["First, we need to know"]
  expect tab.texts(css(".missing a")) == ["How is Bo related to you?", "Who does Bo buy food with?"]
  expect tab.texts(css(".progress .done .name")) == ["People", "Nights"]
  tab.click("Who does Bo buy food with?")
  expect tab.is_focused(css("h1", text: "Who buys food together?"))
}

test "on a phone the house comes between this step's heading and its cards, and last elsewhere" {
  set_time_limit(120s)
  tab = open_with(example.draft(), :households)
  tab.resize(320, 700)
  (heading, house) = (tab.bounding_box(css(".heading")), tab.bounding_box(css("aside")))
  expect heading.y + heading.height <= house.y
  expect house.y + house.height <= tab.bounding_box(css(".own")).y
  tab.click("Meals")
  expect tab.bounding_box(css(".way-on")).y < tab.bounding_box(css("aside")).y
}
