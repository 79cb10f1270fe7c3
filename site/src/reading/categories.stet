// Guesses a category from a merchant's name, for a statement that gives none.
import unicode
import ./letters { words_of }

// The first row that has a word of the name wins.
table Hints | category: Str   | words: Str {
  insurance | "Insurance"     | "insurance assurance geico allstate progressive aviva"
  housing   | "Housing"       | "rent rentals mortgage landlord apartments property hoa plumbing"
  eating    | "Eating out"    | "coffee cafe café pizza restaurant grill sushi starbucks doordash eats"
  groceries | "Groceries"     | "grocery groceries market supermarket foods aldi kroger safeway tesco"
  transport | "Transport"     | "fuel shell chevron exxon auto garage parking transit uber lyft"
  utilities | "Utilities"     | "electric electricity energy gas water internet mobile phone comcast"
  media     | "Subscriptions" | "subscription netflix spotify hulu disney youtube prime apple adobe"
  health    | "Health"        | "pharmacy dental dentist clinic doctor gym fitness cvs walgreens"
  kids      | "Kids"          | "school daycare childcare camp lessons tutor toys"
  travel    | "Travel"        | "air airlines airways hotel inn airbnb"
  shopping  | "Shopping"      | "amazon amzn target walmart costco ikea ebay store shop mart"
}

pub fn usual_categories() -> List<Text> { Hints.all.map(it => Text(it.category)) }

pub fn guess_category(merchant: Str) -> Text {
  name = unicode.lower(merchant)
  words = words_of(name)
  Hints.all.first_where(row => row.words.words().list().any(it => words.has(it)))?.category
    else "Other"
}

expect guess_category("Netflix.com") == "Subscriptions"
expect guess_category("Uber Eats") == "Eating out" and guess_category("Uber") == "Transport"
expect guess_category("Parent Council") == "Other"
