// What a made-up family pays for. Prices are in cents.
import ../rules/kinds { Cadence }

// A bill starts on `first_day` of the family's two years, and its price rises once, by `rise`
// percent. Each payment may be up to `delay` days late.
pub table PlannedBill | merchant: Str | category: Str | cadence: Cadence | first_day: Int
    | price: Int | rise: Int | delay: Int {
  rent           | "Alder Court Rentals"    | "Housing"       | :monthly   | 0   | 1_650_00 | 8  | 2
  electricity    | "Brightline Electric"    | "Utilities"     | :monthly   | 16  | 118_00   | 6  | 4
  gas            | "Hearth Gas"             | "Utilities"     | :monthly   | 21  | 64_00    | 0  | 4
  water          | "City Water"             | "Utilities"     | :quarterly | 40  | 141_00   | 5  | 6
  internet       | "Fernwire Internet"      | "Utilities"     | :monthly   | 7   | 59_99    | 25 | 2
  phones         | "Pocket Mobile"          | "Utilities"     | :monthly   | 12  | 84_00    | 0  | 2
  television     | "Streamly"               | "Subscriptions" | :monthly   | 9   | 14_99    | 20 | 1
  music          | "Orchard Digital"        | "Subscriptions" | :monthly   | 3   | 16_99    | 12 | 1
  storage        | "Orchard Digital"        | "Subscriptions" | :monthly   | 19  | 2_99     | 0  | 1
  warehouse      | "Bulk Barn Club"         | "Subscriptions" | :yearly    | 140 | 65_00    | 0  | 9
  car_loan       | "Milepost Auto Loan"     | "Transport"     | :monthly   | 28  | 286_40   | 0  | 3
  registration   | "Motor Vehicle Office"   | "Transport"     | :yearly    | 252 | 212_00   | 4  | 12
  car_insurance  | "Lantern Auto Insurance" | "Insurance"     | :yearly    | 310 | 1_380_00 | 14 | 9
  home_insurance | "Keystone Renters Cover" | "Insurance"     | :yearly    | 72  | 264_00   | 9  | 9
  piano          | "Ms. Okafor Piano"       | "Kids"          | :weekly    | 1   | 32_00    | 12 | 1
  after_school   | "Treehouse Club"         | "Kids"          | :weekly    | 5   | 55_00    | 9  | 0
  camp           | "Camp Loon Lake"         | "Kids"          | :yearly    | 103 | 890_00   | 10 | 12
  gym            | "Ironworks Gym"          | "Health"        | :monthly   | 14  | 49_00    | 0  | 2
}

// A habit's visits are about `gap` days apart.
pub table PlannedHabit | merchant: Str      | category: Str | gap: Int | price: Int {
  groceries            | "Greenway Market"  | "Groceries"   | 6        | 128_00
  corner_shop          | "Corner Pantry"    | "Groceries"   | 11       | 24_00
  fuel                 | "Comet Fuel"       | "Transport"   | 10       | 46_00
  coffee               | "Blue Door Coffee" | "Eating out"  | 5        | 8_50
  pizza                | "Nonna's Pizza"    | "Eating out"  | 13       | 41_00
  household            | "Everything Mart"  | "Shopping"    | 12       | 58_00
  pharmacy             | "Linden Pharmacy"  | "Health"      | 19       | 22_00
}

pub table PlannedPurchase | merchant: Str | category: Str | day: Int | price: Int
    | refund_percent: Int {
  plumber  | "Drip Stop Plumbing"    | "Housing"   | 44  | 240_00   | 0
  bicycle  | "Spoke & Chain"         | "Kids"      | 128 | 329_00   | 0
  cabin    | "Pinecone Cabins"       | "Travel"    | 201 | 1_140_00 | 0
  shoes    | "Stride Shoes"          | "Shopping"  | 236 | 186_00   | 40
  dentist  | "Maple Dental"          | "Health"    | 288 | 465_00   | 0
  toys     | "Tin Robot Toys"        | "Shopping"  | 346 | 412_00   | 0
  washer   | "Harbor Appliances"     | "Housing"   | 409 | 749_00   | 0
  concert  | "Front Row Tickets"     | "Fun"       | 446 | 268_00   | 100
  vet      | "Four Paws Vet"         | "Health"    | 502 | 538_00   | 0
  flights  | "Skylark Air"           | "Travel"    | 517 | 1_286_00 | 0
  hotel    | "Dune House Inn"        | "Travel"    | 570 | 874_00   | 0
  aquarium | "Tidepool Aquarium"     | "Fun"       | 568 | 118_00   | 0
  coats    | "Northbound Outfitters" | "Shopping"  | 660 | 342_00   | 50
  brakes   | "Ortega's Garage"       | "Transport" | 686 | 684_00   | 0
  gifts    | "Paper Moon Gifts"      | "Shopping"  | 712 | 376_00   | 0
}
