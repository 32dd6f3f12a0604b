import test_tabs { css, open_tab }

with test_tabs

test "the tug of war is drawn with its three performers" {
  tab = open_tab("/")
  expect tab.count(css("svg[aria-label='Tug of War'] .figure")) == 3
  expect tab.count(css("svg[aria-label='Tug of War'] .figure.bruno")) == 1
}
