import ../rules/helpers as fixtures { day, outline }
import ./helpers { books_in, card_header }
import ./pasted { Pasted }

test "a bank's prefixes and reference numbers are dropped" {
  description = each(
    "SQ *BLUE DOOR COFFEE #0412",
    "POS DEBIT 03/05 BLUE DOOR COFFEE",
    "Refund: Blue Door Coffee",
    "Blue Door Coffee - return",
    "  Blue  Door Coffee*2K4LM9 ",
    "Blue Door Coffee (March)",
  )
  expect merchant_name(description) == "Blue Door Coffee"
}

test "a name that only looks like noise is kept" {
  name = each("7-Eleven", "AT&T", "Spoke & Chain", "PayPal", "1234", "Refund", "May Flowers", "🍕")
  expect merchant_name(name) == name
}

test "case and punctuation don't make a new merchant" {
  expect merchant_name("CAFÉ O'NEIL") == "Café O'neil"
  expect letters_of("Café O'neil") == letters_of("CAFÉ ONEIL")
}

test "a short date before the name doesn't make a new merchant" {
  expect merchant_name("POS DEBIT 1/5 NETFLIX") == "Netflix"
}

test "no day of the year changes a name, wherever it stands" {
  name = each("Netflix", "7-Eleven", "24 Hour Fitness")
  (mark, width) = (each("/", "-", "."), each(1, 2))
  for date in day("2026-01-01").through(day("2026-12-31")) {
    stamp = "{date.month.zero_pad(width)}{mark}{date.day.zero_pad(width)}"
    for description in ["{stamp} {name}", "Debit {stamp} {name}", "{name} {stamp}"] {
      expect merchant_name(description) == name
    }
  }
}

// A payment with each description, in January to March.
fn paid_as(descriptions: [Text]) -> Pasted {
  rows = List.filled_by(3, at => "2026-0{at + 1}-05,{descriptions[at]},15.00")
  Pasted { text: "{card_header}\n{rows.join("\n")}" }
}

test "a date in words doesn't hide a bill, but a month with no day is part of a name" {
  year = each(" 2026", "")
  dated = paid_as(["JAN", "FEB", "MAR"].map(it => "NETFLIX ON 05 {it}{year}"))
  expect outline.of(books_in(dated)) == ["monthly x3 adds 1500"]
  cafes = paid_as(["April Cafe", "May Cafe", "June Cafe"])
  expect outline.of(books_in(cafes)) == List.filled(3, Text("one_time x1 adds 0"))
}

// D is the day, M the month and Y the year.
const date_shapes: List<Text> = [
  "D M", "M D", "D M 20Y", "D M Y", "M D Y", "M D, 20Y", "M. D,20Y", "Dth M", "Dth of M 20Y",
  "M Dth", "DM", "DMY", "MD", "D-M", "D-M-20Y", "(D M)", "20Y M D", "D M - D M",
]

test "no date in words changes a name, however it's written and wherever it stands" {
  (name, shape) = (each("Netflix", "7-Eleven", "PayPal", "Pier 39 Parking"), each(date_shapes))
  for month in month_names {
    for word in [month, month.first_bytes(3).upper_ascii(), month.first_bytes(3), "Sept"] {
      for on in ["5", "05", "31"] {
        stamp = shape.replace("Y", "26").replace("D", on).replace("M", word)
        for place in ["# {name}", "Debit # {name}", "{name} #", "{name} on # London"] {
          expect merchant_name(place.replace("#", stamp))
            == merchant_name(place.replace("# ", "").replace(" #", ""))
        }
      }
    }
  }
}

test "a month's name with no day beside it stays" {
  (description, name) = each(
    ("Rent Jan", "Rent Jan"),
    ("Rent Jan 2026", "Rent Jan"),
    ("Casa del Mar #12", "Casa del Mar"),
    ("Casa del Mar 45", "Casa del Mar"),
    ("Casa del Mar 01/05", "Casa del Mar"),
    ("01/05 April Cafe", "April Cafe"),
    ("05 Jan April Cafe", "April Cafe"),
    ("Marc 12", "Marc"),
    ("76 Jan 5", "76"),
    ("5 Jan", "5 Jan"),
  )
  expect merchant_name(description) == name
}
