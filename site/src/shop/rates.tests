import test_tabs { BrowserTab, css }
import ../helpers {
  cell, cell_showing, edit_cell, enter, in_chromium, open_example, open_small_shop, stored_book,
  type_in_cell,
}

with test_tabs

fn cells(tab: BrowserTab) -> List<Text> {
  tab.texts(css("#rates tbody td")).filter(text => text != "")
}

test "a changed rate changes the commission" {
  tab = open_small_shop(at: "Shop")
  expect cells(tab) == ["1", "20", "10", "5,000", "100", "60"]
  edit_cell(tab, "60", "90")
  tab.click("Plan")
  expect tab.texts(css("#opening dd"))[2] == "KSh 75"
}

test "bands are added and removed, and two can't start together" {
  tab = open_small_shop(at: "Shop")
  tab.click("Add a band")
  edit_cell(tab, "10,000", "5000")
  expect tab.is_visible("That change wasn't kept. Two bands can't start at the same amount.")
  tab.click(css("#rates tbody input[aria-label*='5']"))
  tab.click("Remove ticked")
  expect cells(tab) == ["1", "20", "10", "10,000", "100", "60"]
}

test "a band that's added between two others gets the rate that's typed next" {
  tab = open_small_shop(at: "Shop")
  tab.click("Add a band")
  type_in_cell(tab, cell_showing("10,000"), "2000")
  for key in ["tab", "7", "enter"] { tab.press(key) }
  expect cells(tab) == ["1", "20", "10", "2,000", "7", "60", "5,000", "100", "60"]
}

test "a tick stays with a band that moves, and not with a new band at its old start" {
  tab = open_small_shop(at: "Shop")
  tab.click("Select 5000")
  edit_cell(tab, "5,000", "2500")
  tab.click("Add a band")
  tab.click("Remove ticked")
  expect cells(tab) == ["1", "20", "10", "5,000", "100", "60"]
}

test "a tariff can be pasted with its commas" {
  tab = open_example(at: "Shop")
  tab.click(cell_showing("1,001"))
  tab.paste(css("[role=grid]"), "1,001\t22\t11\n1,601\t33\t12")
  expect cells(tab)[6..18]
    == ["501", "10", "9", "1,001", "22", "11", "1,601", "33", "12", "2,501", "20", "12"]
}

test "a rate may be 0, but a band can't start there" {
  tab = open_small_shop(at: "Shop")
  edit_cell(tab, "60", "0")
  edit_cell(tab, "5,000", "0")
  expect tab.is_visible("From: Enter whole shillings, from 1 to 10,000,000.")
  tab.press("escape")
  expect cells(tab) == ["1", "20", "10", "5,000", "100", "0"]
}

test "a double click opens its band's rate, though it ends an edit that moves the band" {
  tab = in_chromium(open_example(at: "Shop"))
  type_in_cell(tab, cell_showing("101"), "2000")
  type_in_cell(tab, cell(1, 2), "77")
  tab.press("enter")
  expect cells(tab)[3..15]
    == ["501", "10", "9", "1,001", "12", "10", "1,501", "15", "11", "2,000", "77", "8"]
}

test "a rate that's still being typed goes into the file that a click saves" {
  tab = in_chromium(open_example(at: "Shop"))
  type_in_cell(tab, cell(0, 2), "77")
  tab.click("Save to a file")
  expect tab.downloads()[0].text().contains(`"bands":[{"from":50,"withdrawal":77,"deposit":4},`)
}

test "a rate that's still being typed is what a click on Undo takes back" {
  tab = in_chromium(open_example(at: "Shop"))
  enter(tab, "Working capital, in KSh", "80000")
  type_in_cell(tab, cell(0, 2), "77")
  tab.click("Undo")
  expect cells(tab)[1] == "5" and tab.value("Working capital, in KSh") == "80000"
  tab.click("Redo")
  expect cells(tab)[1] == "77"
}

test "no band is added after the highest start, and one that's added to none pays nothing" {
  tab = in_chromium(open_example(at: "Shop"))
  edit_cell(tab, "50,001", "10,000,000")
  tab.click("Add a band")
  expect tab.is_visible("That change wasn't kept. Two bands can't start at the same amount.")
  expect stored_book(tab)?.tariff.bands.size == 14

  tab.click(css("#rates thead input"))
  tab.click("Remove ticked")
  expect tab.is_visible("There are no bands, so nothing earns any commission.")
  tab.click("Add a band")
  expect cells(tab) == ["1", "0", "0"]
}
