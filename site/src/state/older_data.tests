// What the page saved before it had wastage, melting loss, fineness or usual terms.
import test_tabs { css, open_tab }
import ../clerk { back_up, closing, restore, sample_closing }

with test_tabs

const mehta = [
  `{"customer":"Mehta Jewellers, Dadar","bills":[{"number":1,"date":"2027-03-01","opening":{"gold":12.500,"rupees":8000.00},"items":{`,
  `"sample-0":{"ornament":{"piece":{"name":"Temple necklace","gross":86.420,"stones":[`,
  `{"name":"Rubies","weight":{"carats":12.50},"charge":{"price":1800.00,"basis":"by_weight"}},`,
  `{"name":"Pearls","weight":{"grams":3.200},"charge":{"price":950.00,"basis":"by_weight"}}],"purity":91.60},`,
  `"making":{"price":650.00,"basis":"by_weight"}}},`,
  `"sample-1":{"ornament":{"piece":{"name":"Diamond ring","gross":6.130,"stones":[`,
  `{"name":"Diamonds","weight":{"carats":0.85},"charge":{"price":62000.00,"basis":"by_weight"}}],"purity":75.00},`,
  `"making":{"price":4500.00,"basis":"lump_sum"}}},`,
  `"sample-2":{"old_gold":{"name":"Old bangles","gross":42.300,"stones":[`,
  `{"name":"Lac","weight":{"grams":1.850},"charge":{"price":0.00,"basis":"by_weight"}}],"purity":88.50}},`,
  `"sample-3":{"conversion":{"fine":20.000,"rate":141800.00,"payer":"customer"}},`,
  `"sample-4":{"conversion":{"fine":10.000,"rate":142250.00,"payer":"customer"}},`,
  `"sample-5":{"payment":{"amount":400000.00,"method":"transfer","note":"RTGS 4471"}}}},`,
  `{"number":2,"date":"2027-03-01","opening":{"gold":25.112,"rupees":169058.00},"items":{}}]}`,
].join("")

const shah = [
  `{"customer":"Shah","bills":[{"number":3,"date":"2027-03-01","opening":{"gold":0.000,"rupees":0.00},"items":{`,
  `"bar":{"old_gold":{"name":"Old gold","gross":10.000,"stones":[],"purity":99.90}},`,
  `"sold":{"conversion":{"fine":9.990,"rate":142500.00,"payer":"shop"}}}}]}`,
].join("")

test "older backups and saved bills keep every figure, and do once they're saved again" {
  tab = open_tab("/")
  fresh_sample = tab.texts(css(".line"))
  if each(true, false) {
    restore(tab, `{"accounts":{"sample":` + mehta + `,"shah":` + shah + `},"highest_number":3}`)
  } else {
    tab.store_file("accounts/sample", mehta.bytes)
    tab.store_file("accounts/shah", shah.bytes)
  }

  for _ in 0..2 {
    tab.visit("/?account=sample&bill=1")
    expect tab.texts(css(".line")) == fresh_sample and closing(tab) == sample_closing
    tab.click("Carried to bill 2")
    expect closing(tab) == sample_closing
    tab.visit("/?account=shah&bill=3")
    expect tab.texts(css(".line .gold")) == ["−9.990 g", "9.990 g"]
    expect closing(tab) == ["0.000 g", "−₹1,42,357.50"]
    restore(tab, back_up(tab))
  }
}

test "a price that was saved without a fineness is for pure gold" {
  tab = open_tab("/")
  tab.store(:local, "day-price", `{"rate":150000.00,"day":"2027-03-01"}`)
  tab.reload()
  expect tab.value("Today's fineness") == "pure"
  expect tab.texts(css(".estimate b")) == ["₹3,76,680.00"]
}
