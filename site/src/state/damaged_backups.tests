// A backup that has been edited by hand is refused, or else every screen still works.
import test_tabs { BrowserTab, css, open_tab }
import ../clerk { add_line, back_up, closing, offer_backup, restore, start_bill, totals }

with test_tabs

fn is_refused(tab: BrowserTab) -> Bool {
  tab.count(css(".toast"), showing: "is damaged") == 1 and not tab.is_visible("Replace")
}

test "a backup is refused if a first bill opens with more than its fields take" {
  set_time_limit(120s)  // It reloads the page for each edit.
  tab = open_tab("/")
  start_bill(tab, [("Customer", "Shah"), ("Opening rupees", "5000")])
  text = back_up(tab)
  edits: List<(Text, Text)> = [
    ("5000.00", "92233720368547758.00"),
    ("5000.00", "10000000000.01"),
    ("5000.00", "-10000000000.01"),
    (`"gold":0.000`, `"gold":100000.001`),
    (`"gold":0.000`, `"gold":-100000.001`),
  ]
  for (saved, edited) in edits {
    tab.reload()
    offer_backup(tab, text.replace(saved, edited))
    expect is_refused(tab) and tab.downloads().size <= 1
    expect totals(tab) == ["0.000 g", "₹5,000.00", "0.000 g", "₹0.00"]
  }

  restore(tab, text.replace("5000.00", "10000000000.00").replace(`"gold":0.000`, `"gold":-100000`))
  expect totals(tab) == ["0.000 g", "₹10,00,00,00,000.00", "100000.000 g", "₹0.00"]
}

test "a later bill may open with more than the fields take, since that was carried" {
  tab = open_tab("/")
  start_bill(tab, [("Customer", "Shah"), ("Opening fine gold", "100000")])
  add_line(tab, "Add ornament", [("Gross weight", "1"), ("Purity", "100")])
  start_bill(tab, [("Customer", "Shah")])
  restore(tab, back_up(tab))
  expect totals(tab)[0] == "100001.000 g" and tab.downloads().size == 2
}

// The text with one of its numbers at either end of 64 bits, for each number in turn.
fn with_extreme_numbers(text: Str) -> List<Text> {
  var edited = List<Text>()
  for start in 1..text.size {
    if text[start - 1] != ':' or not text[start].is_digit() { continue }
    end = text.bytes.skip(start, ascii_set("0123456789."))
    places = text[start..end].cut('.').1?.size else 0
    for units in ["{Int.max_value()}", "{Int.min_value()}"] {
      point = units.size - places
      number = if places == 0 { copy units } else { "{units[..point]}.{units[point..]}" }
      edited.push("{text[..start]}{number}{text[end..]}")
    }
  }

  edited
}

test "whichever number is edited, the backup is refused or its bills can be shown and added to" {
  set_time_limit(480s)  // It offers over 60 backups.
  tab = open_tab("/")
  start_bill(tab, [("Customer", "Mehta Jewellers, Dadar")])
  add_line(tab, "Add ornament", [("Gross weight", "1"), ("Purity", "100")])
  start_bill(tab, [("Customer", "Shah"), ("Opening fine gold", "1"), ("Opening rupees", "1")])
  texts = with_extreme_numbers(back_up(tab))
  expect texts.size > 60
  for text in texts {
    tab.reload()
    offer_backup(tab, text)
    if is_refused(tab) { continue }
    tab.click("Replace")
    expect totals(tab).size == 4
    start_bill(tab, [("Customer", "Shah")])
    expect closing(tab) == ["1.000 g", "₹1.00"]
    tab.click("All bills")
  }
}

// A backup of first bills whose every line is within its fields' limits, and comes to ₹4 lakh
// crore.
fn backup_of_diamonds(customers: Int, lines_each: Int) -> Text {
  charge = `{"price":10000000,"basis":"by_weight"}`
  stone = `{"name":"","weight":{"carats":100000},"charge":` + charge + "}"
  stones = List.filled(4, stone).join(",")
  line = `{"old_gold":{"name":"","gross":100000,"purity":1,"stones":[` + stones + "]}}"
  items = List.filled_by(lines_each, id => "\"{id}\":{line}").join(",")
  bill = `{"number":1,"date":"2027-01-05","opening":{},"items":{` + items + "}}"
  accounts =
    List.filled_by(customers, key => "\"{key}\":\{\"customer\":\"{key}\",\"bills\":[{bill}]}")
  `{"accounts":{` + accounts.join(",") + "}}"
}

test "lines that add up beyond 64 bits are refused, on one bill or across customers" {
  set_time_limit(120s)  // Each backup has over 23,000 lines.
  tab = open_tab("/")
  offer_backup(tab, each(backup_of_diamonds(1, 23_059), backup_of_diamonds(2, 11_530)))
  expect is_refused(tab)

  restore(tab, backup_of_diamonds(2, 3))
  expect totals(tab)[3] == "₹2,40,00,00,00,00,000.00"
}
