fn rate(errand: Errand, amount: Amount) -> Int {
  example().commission(Customer { minute: 600, errand, amount })
}

test "a band includes its first shilling, and ends just before the next band" {
  expect [49, 50, 100, 101].map(amount => rate(:withdrawal, amount)) == [0, 5, 5, 8]
  expect [2500, 2501].map(amount => rate(:deposit, amount)) == [11, 12]
  expect rate(:deposit, 10_000_000) == 190
}

test "bands are put in order, and two that start together are refused" {
  low = Band { from: 1, withdrawal: 2, deposit: 3 }
  high = Band { from: 500, withdrawal: 7, deposit: 6 }
  expect Tariff.of([high, low])?.bands == some([low, high].list())
  expect Tariff.of([low, high, Band { ..high, deposit: 9 }]) is none
}

test "a saved tariff whose bands are out of order isn't read" {
  text = json.encode(example())
  expect json.try_decode<Tariff>(text) == example()
  expect json.try_decode<Tariff>(text.replace(`"from":101,`, `"from":49,`)) is none
}
