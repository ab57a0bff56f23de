// What the network pays the agent for each transaction.
import json { Json }
import ./customer { Amount, Customer, Errand, Shillings }

// A band runs from its own amount up to the next band's.
pub data Band { from: Amount, withdrawal: Shillings, deposit: Shillings }
pub Band is Json

pub type Tariff { pub readonly bands: List<Band> }
  claim is_rising(@bands)

pub Tariff is Json

fn is_rising(bands: [Band]) -> Bool {
  claim result == every later in 0..bands.size {
    every earlier in 0..later { bands[earlier].from < bands[later].from }
  }

  for at in 1..bands.size {
    if bands[at - 1].from >= bands[at].from { return false }
  }

  true
}

// The bands may come in any order. This is none if two of them start at the same amount.
pub fn Tariff.of(bands: [Band]) -> Tariff? {
  claim if result is some(tariff) { is_permutation(tariff.bands, bands) }
  claim (result is not none) == every later in 0..bands.size {
    every earlier in 0..later { bands[earlier].from != bands[later].from }
  }

  sorted = bands.sorted_by(band => band.from)
  if is_rising(sorted) { Tariff { bands: sorted } } else { none }
}

fn Band.rate(self, errand: Errand) -> Shillings {
  match errand {
    :withdrawal => @withdrawal
    :deposit => @deposit
  }
}

// An amount that's below the first band earns nothing.
pub fn Tariff.commission(self, customer: Customer) -> Shillings {
  claim if @bands.all(band => band.from > customer.amount) { result == 0 }
  claim every at, band in @bands {
    if band.from <= customer.amount
        and (at == @bands.size - 1 or customer.amount < @bands[at + 1].from) {
      result == if customer.errand is :deposit { band.deposit } else { band.withdrawal }
    }
  }

  band = @bands.last_where(band => band.from <= customer.amount) else return 0
  band.rate(customer.errand)
}

// These rates have the shape of a Kenyan agent's, but they aren't any network's current ones.
pub fn example() -> Tariff {
  rates: List<(Amount, Shillings, Shillings)> = [
    (50, 5, 4), (101, 8, 8), (501, 10, 9), (1001, 12, 10), (1501, 15, 11), (2501, 20, 12),
    (3501, 25, 14), (5001, 30, 20), (7501, 35, 28), (10_001, 45, 40), (15_001, 60, 55),
    (20_001, 70, 80), (35_001, 150, 135), (50_001, 200, 190),
  ]
  bands = rates.map(((from, withdrawal, deposit)) => Band { from, withdrawal, deposit })
  Tariff.of(bands) else panic("the example's bands all differ")
}
