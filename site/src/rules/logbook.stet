// Reads a pasted logbook, which has one customer to a line.
import ./customer { Amount, Customer, Errand }
import ./notation { read_digits, read_time }

// Reads "2500", "2,500", "2500.00" or "2500/=". Cents are refused, and never rounded.
fn read_amount(word: Str) -> Amount? {
  whole = word.strip_suffix("/=") else word.strip_suffix(".00") else word
  Amount.of(try read_digits(whole))
}

table read_errand(word: Str) -> Errand? {
  "withdrawal" or "withdraw" or "w" or "toa" => :withdrawal
  "deposit" or "d" or "weka"                 => :deposit
  else                                       => none
}

// A comma separates cells, unless it's between two digits.
fn spaced(line: Str) -> Text {
  bytes = List.filled_by(line.size, at => {
    is_in_number = 0 < at < line.size - 1 and line[at - 1].is_digit() and line[at + 1].is_digit()
    if line[at] is ';' | '"' or (line[at] == ',' and not is_in_number) { ' ' } else { line[at] }
  })

  bytes.utf8_lossy()
}

// After a bare comma, as in "09:15,deposit,500,101", the amount's own commas may be between
// columns.
fn may_span_columns(line: Str, amount: Str) -> Bool {
  text = line.lower_ascii().replace("kes", "ksh")
  (before, _) = text.cut_text(amount)
  amount.has(',') and (before.trim_end().strip_suffix("ksh") else before).ends_with(",")
}

fn read_line(line: Str) -> Customer? {
  text = spaced(line).lower_ascii().replace("ksh", " ").replace("kes", " ")
  words = text.words().list()
  if words.size < 3 { return none }
  (time, errand, amount) = (words[..words.size - 2], words[words.size - 2], words[words.size - 1])
  if may_span_columns(line, amount) { return none }
  Customer {
    minute: try read_time(time.join(" ")),
    errand: try read_errand(errand),
    amount: try read_amount(amount),
  }
}

// `unread` has the number of each line that isn't a customer, counting from 1.
pub data Reading { customers: List<Customer>, unread: List<Int> }

// Blank lines are skipped, and so is a first line of headings.
pub fn read(text: Str) -> Reading {
  // No other line is dropped without a word, and a line that's reported is one that can't be read.
  spec lines = text.lines()
  spec kept = lines[
    if lines.size > 0 and not lines[0].bytes.any(byte => byte.is_digit()) { 1 } else { 0 }..
  ].filter(line => not line.is_blank())
  claim result.customers.size + result.unread.size == kept.size
  claim every number in result.unread {
    1 <= number <= lines.size and read_line(lines[number - 1]) is none
  }

  var customers = List<Customer>(), unread = List<Int>()
  for at, line in text.lines() {
    is_headings = at == 0 and not line.bytes.any(byte => byte.is_digit())
    if line.is_blank() or is_headings { continue }
    match read_line(line) {
      some(found) => customers.push(found)
      none => unread.push(at + 1)
    }
  }

  Reading { customers, unread }
}
