import test_tabs { css, open_tab }

with test_tabs

test "the sample's table of distances is the one that the sums use" {
  tab = open_tab("/")
  tab.click("Distances")
  expect tab.texts(css("tbody tr:first-of-type td"))
    == ["Home", "–", "13", "22", "21", "34", "30", "29", "10", "8", "7", "22", "15"]
  expect tab.texts(css("tbody td"))[143..]
    == ["Gran's", "15", "22", "30", "14", "31", "39", "23", "14", "7", "22", "31", "–"]
  expect tab.count(css("tbody .place")) == 12
}
