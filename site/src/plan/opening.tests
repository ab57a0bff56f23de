import test_tabs { BrowserTab, css }
import ../helpers { open_small_shop }

with test_tabs

fn figures(tab: BrowserTab) -> List<Text> { tab.texts(css("#opening dd")) }

test "sliding divides the capital, and shows the commission of an average day" {
  tab = open_small_shop()

  // Tuesday earns 0 + 10 + 20, and Friday 10 + 20 + 60.
  expect figures(tab) == ["KSh 5,000", "KSh 5,000", "KSh 60"]

  // Tuesday earns 100 + 10 + 20, and Friday's last deposit no longer fits.
  tab.type("Opening cash", "70")
  expect figures(tab) == ["KSh 7,000", "KSh 3,000", "KSh 80"]

  // The same split earns 10 in May and 100 in June.
  tab.click("Payday")
  expect figures(tab) == ["KSh 7,000", "KSh 3,000", "KSh 55"]
}

test "each stop is colored by its commission, and the best is marked" {
  tab = open_small_shop()
  expect tab.count(css("#opening .stops i")) == 101

  // The days earn 30 and 10 at worst, with 2,500 in cash, and 110 and 90 at best, with 6,000.
  expect tab.texts(css("#opening .legend")) == ["KSh 20 100 a day"]
  heats =
    [0, 50, 60, 70].map(at => tab.attribute(css("#opening .stops i:nth-child({at + 1})"), "style"))
  expect heats == ["0.25", "0.5", "1", "0.75"].map(heat => some("--heat: {heat};"))
  expect tab.attribute(css("#opening .best"), "style") == "left: 60%;"
  tab.type("Opening cash", "20")
  expect tab.attribute(css("#opening .thumb"), "style") == "left: 20%;"
}
