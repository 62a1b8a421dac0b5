import ../rules/examples { converted, day, paid, sold }
import ../sample { sample_account }

test "an ornament's line shows how each figure was reached" {
  expect lines_of(sample_account(day).latest())[0] == Line {
    id: "sample-0",
    section: :ornaments,
    title: "Temple necklace",
    workings: [
      "Rubies 12.50 ct × ₹1,800 = ₹22,500.00",
      "Pearls 3.200 g × ₹950 = ₹3,040.00",
      "Making 80.720 g × ₹650 = ₹52,468.00",
    ],
    gross: "86.420",
    stones: "5.700",
    net: "80.720",
    purity: "91.60%",
    gold: "73.940 g",
    rupees: "₹78,008.00",
  }
}

test "lines are listed by section, whenever they were entered" {
  var bill = Bill(1, day)
  for index, item in [paid(5), sold(9), converted(2), sold(1)] { bill.put("{index}", item) }
  expect lines_of(bill).map(line => line.id) == ["1", "3", "2", "0"]
}
