import test_tabs { css, open_tab }

with test_tabs

// A tab with no GPU never moves the world on, so these are the figures that it began with.
fn figures(address: Str) -> List<Text> { open_tab(address).texts(css("aside strong")) }

test "a seed gives the same start, whatever else is in the address" {
  address = each("/?seed=7", "/?seed=7&from=mail", "/?from=mail&seed=7", "/?seed=7#top")
  expect figures(address) == figures("/?seed=7") and figures(address) != figures("/?seed=8")
}
