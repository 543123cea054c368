import test_tabs { css }
import ../helpers { open_with }

with test_tabs

test "the signature is the returning shape with the most shots, and can be watched" {
  tab = open_with("4 5 4 5 4 loss\n8 9 8 shot\n6 8 10 6 goal\n7 9 2 7 shot\n1 2 3 1 loss")
  expect tab.has_text(css(".signature h2"), "Triangle")
  expect tab.texts(css(".signature b")) == ["2 of 3"]
  tab.click("Watch it")
  expect tab.texts(css(".caption .chain")) == ["6 8 10 6 goal"]
}

test "a team that never shoots has no signature" {
  expect open_with("4 5 4 5 4 loss").count(css(".signature")) == 0
}
