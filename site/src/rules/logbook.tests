test "a line may come from a notebook, a spreadsheet or a CSV file" {
  lines = [
    "09:15 withdrawal 2500",
    "9.15 am\tW\tKSh 2,500.00",
    `09:15,Withdraw,"2,500"`,
    "09:15; toa; 2500/=",
  ]
  for line in lines {
    expect read_line(line) == Customer { minute: 555, errand: :withdrawal, amount: 2500 }
  }
}

test "a sum is never guessed at" {
  for sum in ["0", "-500", "12.50", "25,00", "2500,300", "2 500", "2k", "10000001", ""] {
    expect read_line("09:15 deposit {sum}") is none
  }
}

test "headings and blank lines are skipped, and other lines are reported" {
  reading = read("Time,Type,Amount\r\n09:00,d,100\r\n\r\nlunch\r\n10:00,loan,5\r\n")
  expect reading == Reading {
    customers: [Customer { minute: 540, errand: :deposit, amount: 100 }],
    unread: [4, 5],
  }
}

test "any customer who is written out reads back" (written: Customer) {
  time = "{written.minute / 60}:{(written.minute % 60).zero_pad(2)}"
  for amount in ["{written.amount}", "\"{written.amount.with_commas()}\""] {
    expect read("{time},{written.errand.label},{amount}").customers == [written]
  }
}

test "no text makes it panic" (text: Text) {
  _ = read(text)
  _ = read_time(text)
}

test "a logbook keeps its customers in order, repeats and all, and names each bad line" (
  lines: List<Customer?>,
) {
  rows = lines.map(line => match line {
    some(it) => "{it.minute / 60}.{(it.minute % 60).zero_pad(2)} {it.errand.name} {it.amount}"
    none => "9.15 airtime 50"
  })

  reading = read((rows + rows).join("\n"))
  twice = lines + lines
  expect reading.customers == twice.filter_map(line => line)
  expect reading.unread
    == List.filled_by(twice.size, at => at + 1).filter(number => twice[number - 1] is none)
}

test "a fourth column doesn't join the amount" {
  for line in ["09:15,deposit,500,101", "09:15,deposit,2,500"] {
    expect read(line) == Reading { customers: [], unread: [1] }
  }

  for line in [
    `09:15,deposit,"2,500"`,
    "09:15,deposit,2500",
    "09:15, deposit, 2,500",
    "09:15;deposit;2,500",
    "09:15 deposit 2,500",
  ] {
    expect read(line).customers == [Customer { minute: 555, errand: :deposit, amount: 2500 }]
  }
}

type Extra = Int where 0 <= it <= 9999

test "no later column of a CSV line changes its amount" (amount: Amount, extras: List<Extra>) {
  (currency, digits) = (each("", "KSh", "KSh ", "kes "), each(0, 3))
  columns = extras.map(extra => ",{extra.zero_pad(digits)}").join("")
  for sum in [amount, amount % 999 + 1] {
    reading = read("09:15,deposit,{currency}{sum}{columns}")
    expect reading.customers.all(customer => customer.amount == sum)
    expect reading.unread.is_empty() == extras.is_empty()
  }
}

test "an amount's commas need quotes after a bare comma, and after nothing else" (amount: Amount) {
  (gap, quote) = (each(",", ",,", ", ", ",\t", ";", " ", "\t"), each("", `"`))
  (before, after) = each(("", ""), ("KSh ", ""), ("", ".00"), ("", "/="), ("", " KES"))
  line = "09:15{gap}w{gap}{quote}{before}{amount.with_commas()}{after}{quote}"
  if amount >= 1000 and gap.ends_with(",") and quote == "" {
    expect read(line).unread == [1]
  } else {
    expect read(line).customers == [Customer { minute: 555, errand: :withdrawal, amount }]
  }
}
