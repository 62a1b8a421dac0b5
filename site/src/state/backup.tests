import test_tabs { BrowserTab, css, open_tab }
import ../clerk {
  add_line, back_up, carry_forward, change_line, choose_backup, closing, delete_bill, enter_price,
  offer_backup, pay, restore, sample_closing, set_letterhead, start_bill,
}

with test_tabs

fn backup_of_two_bills() -> Text {
  tab = open_tab("/", browser: "old computer")
  carry_forward(tab)
  back_up(tab)
}

fn customers(tab: BrowserTab) -> List<Text> { tab.texts(css("td[data-label=Customer]")) }

test "a backup replaces another browser's bills, once the clerk agrees" {
  text = backup_of_two_bills()
  tab = open_tab("/")
  start_bill(tab, [("Customer", "Shah")])
  offer_backup(tab, text)
  tab.press("escape")
  expect customers(tab) == ["Shah", "Mehta Jewellers, Dadar"]

  restore(tab, text)
  tab.reload()
  expect customers(tab) == ["Mehta Jewellers, Dadar", "Mehta Jewellers, Dadar"]
}

test "a backup that's cut short, or has lost a milligram between two bills, is refused" {
  text = backup_of_two_bills()
  tab = open_tab("/")
  offer_backup(tab, if each(true, false) { text[..100] } else { text.replace("25.112", "25.111") })
  expect tab.has_text(css(".toast"), "is damaged") and customers(tab).size == 1
}

test "Undo can't go back past a restore" {
  tab = open_tab("/")
  pay(tab, "1")
  restore(tab, back_up(tab))
  tab.click("Mehta Jewellers, Dadar")
  expect tab.is_disabled("Undo")
}

test "a backup can be restored on a list that was opened by its address" {
  text = backup_of_two_bills()
  tab = open_tab("/?show=all")
  choose_backup(tab, text)
  tab.click("Replace")
  expect customers(tab).size == 2
}

test "a restore ends the warning about an account that can't be read" {
  text = backup_of_two_bills()
  tab = open_tab("/")
  tab.store_file("accounts/damaged", `{"customer":"Shah",`.bytes)
  tab.reload()
  warning = "1 saved account couldn't be read, so some bills are missing."
  expect tab.is_visible(warning)
  offer_backup(tab, text)
  expect tab.has_text(css("dialog"), "So will any account that couldn't be read.")
  tab.click("Replace")
  expect not tab.is_visible(warning)
}

test "whatever was saved before, a restore leaves just what the backup holds" {
  text = backup_of_two_bills()
  tab = open_tab("/")
  whole = (tab.stored_file("accounts/sample") else panic("the sample is saved")).text()
  before: Text = each(whole, whole[..100], whole.replace(`"fine":20.000`, `"fine":50.000`))
  for key in ["accounts/sample", "accounts/other"] { tab.store_file(key, before.bytes) }
  tab.reload()
  restore(tab, text)

  tab.reload()

  // A whole copy of the sample under another key was a real bill 1, so that number stays used.
  highest = if before == whole { 1 } else { 0 }
  expect back_up(tab) == text.replace(`"highest_number":0`, `"highest_number":` + "{highest}")
  expect tab.stored_file("accounts/other") is none and tab.count(css("p.alert")) == 0
}

test "a yes first downloads the bills that are here, and restoring that file brings them back" {
  tab = open_tab("/")
  older = back_up(tab)
  start_bill(tab, [("Customer", "Shah"), ("Opening fine gold", "10"), ("Opening rupees", "5000")])
  offer_backup(tab, older)
  tab.click("Cancel")
  expect tab.downloads().size == 1

  offer_backup(tab, older)
  question = tab.texts(css("dialog")).join("")
  tab.click("Replace")
  expect customers(tab) == ["Mehta Jewellers, Dadar"]
  expect tab.downloads().map(file => copy file.name)
    == ["bills-2027-03-01.json", "bills-before-restore-2027-03-01.json"]
  expect question.contains("will be downloaded first")

  restore(tab, tab.downloads()[1].text())
  tab.click("Shah")
  expect tab.is_visible("Bill 2") and closing(tab) == ["10.000 g", "₹5,000.00"]
}

test "nothing is downloaded or promised where there are no bills to replace" {
  text = backup_of_two_bills()
  tab = open_tab("/")
  delete_bill(tab)
  offer_backup(tab, text)
  expect not tab.has_text(css("dialog"), "will be downloaded first")
  tab.click("Replace")
  expect customers(tab).size == 2 and tab.downloads().is_empty()
}

// How the bills can stand when the clerk says yes.
type Standing = saved | changed_while_asking | unsaved | overtaken | beside_an_unreadable_one

test "a restore either changes nothing, or first hands over the readable bills that it replaces" {
  standing = each(Standing.all)
  (tab, other) = (open_tab("/"), open_tab("/"))
  older = back_up(tab)
  tab.click("Mehta Jewellers, Dadar")
  tab.set_storage_full(standing is :unsaved | :overtaken)
  pay(tab, "58")
  tab.set_storage_full(false)
  if standing is :overtaken { pay(other, "7") }
  if standing is :beside_an_unreadable_one { tab.store_file("accounts/damaged", "[".bytes) }
  var newest = if standing is :unsaved { back_up(tab) } else { back_up(other) }

  offer_backup(tab, older)
  if standing is :changed_while_asking {
    start_bill(other, [("Customer", "Shah")])
    newest = back_up(other)
  }

  earlier = tab.downloads().size
  tab.click("Replace")
  handed_over = tab.downloads()[earlier..].map(file => file.text())
  if standing is :overtaken {
    // This tab hasn't the other's payment to hand over.
    expect back_up(other) == newest and handed_over.is_empty()
    expect tab.has_text(css(".toast"), "another tab has saved since")
  } else {
    expect handed_over == [newest]
    other.click("All bills")
    expect other.texts(css("td[data-label=Rupees]")) == ["₹1,69,058.00"]
  }
}

test "a backup carries every term to another browser, and is refused if one is out of range" {
  set_time_limit(240s)  // It types three customers' terms, and offers eight backups.
  tab = open_tab("/")
  change_line(tab, "Old bangles", [("Melting loss", "2")])
  for_995 = [("Agreed rate", "142500"), ("Rate's fineness", "for 995")]
  start_bill(tab, [("Customer", "Shah"), ("Usual wastage", "4"), ("Usual making charge", "50")])
  add_line(tab, "Add ornament", [
    ("Gross weight", "100"), ("Purity", "22K"), ("Wastage", "5"), ("Making charge", ""),
  ])
  add_line(tab, "Convert gold", [("Fine gold to convert", "95.6"), for_995[0], for_995[1]])
  start_bill(tab, [("Customer", "Zaveri")])
  add_line(tab, "Add old gold", [("Gross weight", "10"), ("Purity", "24K")])
  add_line(tab, "Convert gold", [("Fine gold to convert", "9.99"), for_995[0], for_995[1]])
  text = back_up(tab)

  elsewhere = open_tab("/", browser: "another computer")
  edits: List<(Text, Text)> = [
    (`"wastage":5.00`, `"wastage":26.00`),
    (`"wastage":5.00`, `"wastage":5.001`),
    (`"wastage":4.00`, `"wastage":26.00`),
    (`"loss":2.00`, `"loss":25.01`),
    (`"loss":2.00`, `"loss":-0.01`),
    (`"making":50.00`, `"making":10000000.01`),
    ("gold_995", "gold_916"),
  ]
  for (saved, edited) in edits {
    elsewhere.reload()
    offer_backup(elsewhere, text.replace(saved, edited))
    expect elsewhere.has_text(css(".toast"), "is damaged") and not elsewhere.is_visible("Replace")
  }

  restore(elsewhere, text)
  balances = [
    ("Mehta Jewellers, Dadar", "25.828 g", "₹1,69,058.00"),
    ("Zaveri", "0.000 g", "−₹1,43,072.86"),
    ("Shah", "1.000 g", "₹13,69,145.73"),
  ]
  for (customer, gold, rupees) in balances {
    for browser in [tab, elsewhere] {
      browser.click("All bills")
      browser.click(customer)
    }

    expect elsewhere.texts(css(".sheet")) == tab.texts(css(".sheet"))
    expect closing(elsewhere) == [gold, rupees]
  }

  elsewhere.click("Add ornament")
  expect elsewhere.value("Wastage") == "4" and elsewhere.value("Making charge") == "50"
}

test "a backup doesn't hold the letterhead or the day's price, and a restore leaves them alone" {
  tab = open_tab("/")
  set_letterhead(tab, [("Shop's name", "Kalbadevi Gold")])
  enter_price(tab, "1,42,000")
  text = back_up(tab)

  elsewhere = open_tab("/", browser: "another computer")
  for browser in [tab, elsewhere] {
    restore(browser, text)
    browser.click("Mehta Jewellers, Dadar")
    expect closing(browser) == sample_closing
  }

  expect tab.texts(css(".shop")) == ["Kalbadevi Gold"] and tab.value("Today's price") == "1,42,000"
  expect elsewhere.count(css(".letterhead")) == 0 and elsewhere.value("Today's price") == ""
}
