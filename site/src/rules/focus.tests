import ./helpers { books_of, paid_every, small_household }

fn lines(found: [Share]) -> Text {
  found.map(it => "{it.pick.label()} {it.ordinary.total() / 100}+{it.one_time / 100}").join(", ")
}

test "the ordinary month is broken down, with the largest line first" {
  books = books_of(small_household())
  expect lines(Focus {}.by_category(books)) == "Home 1100+0, Fun 130+0, Food 90+0, Clothes 0+20"
  expect lines(Focus {}.by_kind(books))
    == "Weekly bills 130+0, Monthly bills 1000+0, Yearly bills 100+0, Habits 90+0, One-time 0+20"
}

test "a pick narrows the other lists, but not its own" {
  books = books_of(small_household())
  home = Focus {}.toggled(:category("Home"))
  expect lines(home.by_merchant(books)) == "Landlord 1000+0, Insurer 100+0"
  expect home.by_category(books).size == 4
  expect home.toggled(:kind(:yearly)).narrow(books).ordinary() == Split { yearly: 100_00 }
}

test "a second click undoes the first" (pick: Pick) {
  expect Focus {}.toggled(pick).picks() == [pick]
  expect Focus {}.toggled(pick).toggled(pick) == Focus {}
}

test "the lists add up to the cent, though each yearly bill's share is rounded" {
  books = books_of(
    paid_every(365, "2025-03-10", "Insurer", [100_00, 100_00])
      + paid_every(365, "2025-03-11", "Club", [100_00, 100_00], category: "Fun")
      + paid_every(365, "2025-03-12", "Club", [100_00, 100_00])
  )
  expect books.ordinary().total() == 24_99
  expect Focus {}.by_category(books).map(it => it.ordinary.total()) == [16_66, 8_33]
  expect Focus {}.by_merchant(books).map(it => it.ordinary.total()) == [16_66, 8_33]
}
