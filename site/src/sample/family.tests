import ../rules/helpers { books_of }

test "exactly the planned bills are found, with all of their payments" {
  books = books_of(make_up(each(0..400)))
  found = books.streams.filter_map(stream => match stream.source.pattern {
    :bill(cadence, _) => "{stream.source.merchant} {cadence.name}"
    else => none
  })

  expect found.sorted() == PlannedBill.all.map(it => "{it.merchant} {it.cadence.name}").sorted()

  for stream in books.streams {
    merchant = stream.source.merchant
    expect (stream.source.pattern is :habit) == PlannedHabit.all.any(it => it.merchant == merchant)
    expect (stream.source.pattern is :one_time)
      == PlannedPurchase.all.any(it => it.merchant == merchant)
    expect stream.has_stopped == (merchant == "Ironworks Gym")
    expect stream.source.category != "Refunds"
  }
}
