// Adds, corrects and varies a day's customers.
part of book

import random { Rng }
import ../crowd

pub fn Day.add(edit self, customers: [Customer]) {
  claim @customers() == old @customers() + customers
  claim @id == old @id and @name == old @name and @entries[..old @entries.size] == old @entries
  claim every entry in @entries[old @entries.size..] { not entry.is_made_up }

  // Customers are corrected and removed by id, so a newcomer never gets someone else's.
  claim every later in old @entries.size..@entries.size {
    every earlier in 0..later { @entries[earlier].id != @entries[later].id }
  }

  first_id = next_id(@entries.map(entry => entry.id))
  for at, customer in customers { @entries.push(Entry { id: first_id + at, customer }) }
}

pub data Correction { id: Int, customer: Customer }

// Each of these changes the customer of the entry that has its id.
pub fn Day.correct(edit self, corrections: [Correction]) {
  claim @entries.size == old @entries.size
  claim every at, was in old @entries {
    now = @entries[at]
    now.id == was.id
      and now.is_made_up == was.is_made_up
      and if corrections.any(it => it.id == was.id) {
        corrections.has(Correction { id: now.id, customer: now.customer })
      } else {
        now == was
      }
  }

  @entries = @entries.map(entry => {
    correction = corrections.first_where(it => it.id == entry.id) else return entry
    Entry { ..entry, customer: correction.customer }
  })
}

// The entries for another day of the same shape.
pub fn Day.varied(self, edit rng: Rng) -> List<Entry> {
  claim result.size == @entries.size
  claim every at, was in @entries {
    result[at].id == was.id and result[at].is_made_up == was.is_made_up
  }

  customers = crowd.vary(@customers(), edit rng)
  List.filled_by(@entries.size, at => Entry { ..@entries[at], customer: customers[at] })
}
