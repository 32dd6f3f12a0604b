import test_tabs { css, open_tab }
import ./rules/acts { Act, roles_of }

with test_tabs

test "the tug of war is drawn with its three performers" {
  tab = open_tab("/")
  expect tab.count(css("svg[aria-label='Tug of War'] .figure")) == 3
  expect tab.count(css("svg[aria-label='Tug of War'] .figure.bruno")) == 1
}

test "every act is drawn with a figure for each role" {
  tab = open_tab("/")
  for act in Act.all {
    expect tab.count(css("svg[aria-label='{act.title}'] .figure")) == roles_of(act).size
  }
}
