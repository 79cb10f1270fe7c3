import time

// Money that was spent is positive, and money that came back is negative.
pub data Transaction { date: time.Date, merchant: Text, category: Text, cents: Int }

pub fn Transaction.is_purchase(self) -> Bool { @cents > 0 }

pub fn Transaction.is_refund(self) -> Bool { @cents < 0 }
