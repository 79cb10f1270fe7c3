// A checking account and a card, for the first three months of 2026.
import random
import time
import ../rules/books { Books }
import ../rules/helpers { books_with_endings, day, quarter_of_groceries, shifted, year_of_rent }
import ../rules/transaction { Transaction }
import ./exports { ExportSettings }
import ./pasted { Pasted }

pub const checking_header = "Posted,Description,Amount"
pub const card_header = "Date,Description,Amount"

// A row with the date, the merchant and the amount of each transaction.
pub fn as_export(header: Str, transactions: [Transaction]) -> Text {
  rows = transactions.map(it => "{it.date},{it.merchant},{(F64(it.cents) / 100.0).to_fixed(2)}\n")
  "{header}\n{rows.join("")}"
}

// A row for each month from January on. `rest` has the description and the amount.
pub fn each_month(on: Int, rest: Str, months: Int = 3) -> Text {
  List.filled_by(months, at => "2026-{(at + 1).zero_pad(2)}-{on.zero_pad(2)},{rest}\n").join("")
}

pub fn checking() -> Text {
  "{checking_header}\n" + each_month(1, "Landlord,-1000.00") + each_month(25, "Visa Autopay,-60.00")
}

pub fn card_rows() -> Text {
  each_month(3, "Gym,60.00")
    + each_month(24, "Payment Thank You,-60.00")
    + "2026-03-29,Deli,7.00\n2026-03-30,Deli,5.00\n"
}

pub fn card() -> Text { "{card_header}\n{card_rows()}" }

// Two accounts with one header, whose spending has opposite signs.
pub fn bank_and_visa() -> Text {
  "{card_header}\n{each_month(1, "Landlord,-1500.00")}2026-01-15,Acme Payroll,3000.00\n"
    + "{card_header}\n{each_month(3, "Gym,60.00")}2026-03-30,Deli,5.00\n"
}

// The rent for all of 2026, and a last purchase that makes December whole.
pub fn year() -> Text { as_export(card_header, year_of_rent()) }

// The year's rent, and $75 to a card each month.
pub fn year_of_autopay() -> Text { year() + each_month(25, "Visa Autopay,75.00", months: 12) }

// That card's export, from one day of 2026 to another.
pub fn visa(from: Str, to: Str) -> Text {
  rows = [(24, "Payment,-75.00"), (26, "Gym,60.00"), (27, "Netflix,15.00")]
    .flat_map(((on, rest)) => each_month(on, rest, months: 12).lines().map(it => "{it}\n"))
    .filter(it => from <= it[5..10] <= to)
  "{checking_header}\n{rows.join("")}"
}

pub fn books_in(pasted: Pasted) -> Books { books_with_endings(pasted.read().transactions()) }

// The rent for three months, and $750 of groceries.
pub fn quarter() -> Text { as_export(card_header, quarter_of_groceries()) }

pub fn named(text: Str, names: [Str]) -> Pasted {
  Pasted { text, settings: names.map(account => ExportSettings { account }) }
}

// A row of a drawn export. Money that was spent is positive.
pub data Drawn { date: time.Date, description: Text, dollars: Int, category: Text, activity: Text }

// Rows that are often alike, and that often could pair as transfers in several ways.
pub fn draw_rows(edit dice: random.Rng, days: Int = 14) -> List<Drawn> {
  List.filled_by(dice.between(1, 9), _ => Drawn {
    date: shifted(day("2026-03-05"), dice.below(days)),
    description: ["Shop", "Shop", "Club", "Visa PMT", "Xfers", "Payment reversal"][dice.below(6)],
    dollars: [40, 40, 40, -40, -40, 9, -9, 0][dice.below(8)],
    category: ["", "", "", "Toys", "Transfer", "Refunds", "AutoPay"][dice.below(7)],
    activity: ["", "", "", "Sale", "Payment"][dice.below(5)],
  })
}

// `bank` tells one header from another.
pub fn exported(rows: [Drawn], bank: Int, sign: Int = 1) -> Text {
  lines =
    rows.map(it => "{it.date},{it.description},{it.dollars * sign},{it.category},{it.activity},\n")
  "Date,Description,Amount,Category,Type,Note {bank}\n{lines.join("")}"
}
