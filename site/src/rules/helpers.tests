import ./counter { Visit }
import ./customer { Amount, Customer, Minute, Shillings }

pub fn withdrawal(minute: Minute, amount: Amount, commission: Shillings = 10) -> Visit {
  Visit { customer: Customer { minute, errand: :withdrawal, amount }, commission }
}

pub fn deposit(minute: Minute, amount: Amount, commission: Shillings = 10) -> Visit {
  Visit { customer: Customer { minute, errand: :deposit, amount }, commission }
}
