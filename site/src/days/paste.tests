import json
import test_tabs { css, open_tab }
import ../helpers { choose_file, open_example, open_small_shop }
import ../rules/book { Book }
import ../rules/example

with test_tabs

test "a pasted logbook joins the chosen day, once every line can be read" {
  tab = open_small_shop(at: "Days")
  tab.click("Paste a logbook")
  expect tab.is_disabled("Add 0 customers")
  tab.type(css("#logbook"), "08:30 deposit 1,000\n12:00 loan 50\nnoon")
  expect tab.is_visible("Line 2 can't be read: “12:00 loan 50”. Nor can 1 more.")
  expect tab.is_disabled("Add 1 customer")

  // The early deposit brings in just enough cash for the withdrawal of 6,000.
  tab.type(css("#logbook"), "08:30 deposit 1,000\n12:00 deposit 50")
  tab.click("Add 2 customers")
  tab.click("Plan")
  expect tab.texts(css(".summary > *"))[..3] == ["Tuesday", "KSh 130", "1 not served"]
}

test "a paste that's canceled adds nobody" {
  tab = open_small_shop(at: "Days")
  tab.click("Paste a logbook")
  tab.type(css("#logbook"), "08:30 deposit 1,000")
  tab.click("Cancel")
  expect tab.is_disabled("Undo") and not tab.is_visible(css("#logbook"))
}

test "a logbook whose afternoon has no pm is warned about" {
  tab = open_small_shop(at: "Days")
  tab.click("Paste a logbook")
  tab.type(css("#logbook"), "11:50 d 500\n12:40 w 300\n1:15 w 900\n2:30 d 100")
  tab.click("Add 4 customers")
  expect tab.texts(css(".day .alert")) == [
    "This day has 2 customers before 06:00. If you meant the afternoon, write their times as 2:30 pm or 14:30.",
  ]
}

const two_lines = "08:30 deposit 1,000\n12:00 deposit 50"

test "a logbook is still there after Escape" {
  tab = open_small_shop(at: "Days")
  tab.click("Paste a logbook")
  tab.type(css("#logbook"), two_lines)
  tab.press("escape")
  expect not tab.is_visible(css("#logbook"))
  tab.click("Paste a logbook")
  expect tab.value(css("#logbook")) == two_lines
}

table Exit     | keeps_text: Bool {
  escape       | true
  other_day    | true
  other_screen | true
  added        | false
  canceled     | false
  reloaded     | false
}

test "a logbook's text lasts until it's added or canceled, or the page is reloaded" {
  set_time_limit(120s)
  exit = each(Exit.all)
  tab = open_small_shop(at: "Days")
  tab.click("Paste a logbook")
  tab.type(css("#logbook"), two_lines)
  match exit {
    :escape => tab.press("escape")
    :other_day => {
      tab.press("escape")
      tab.click("Payday")
    }
    :other_screen => {
      tab.press("escape")
      tab.click("Shop")
    }
    :added => tab.click("Add 2 customers")
    :canceled => tab.click("Cancel")
    :reloaded => tab.reload()
  }

  tab.click("Days")
  tab.click("Paste a logbook")
  expect tab.value(css("#logbook")) == if exit.keeps_text { two_lines } else { "" }
}

test "the logbook's dialog names another agent whose file is opened in a second tab" {
  tab = open_example(at: "Days")
  tab.click("Paste a logbook")
  tab.type(css("#logbook"), two_lines)
  expect tab.texts(css("dialog .destination"))
    == ["Adding to Wanjiku's kiosk · Market day · Week 1"]

  second = open_tab("/")
  second.click("Shop")
  choose_file(second, json.encode(Book { ..example.shop().blanked(), shop: "Otieno" }))
  expect tab.texts(css("dialog .destination")) == ["Adding to Otieno · Market day · Day 1"]
  expect tab.value(css("#logbook")) == two_lines
}
