// Shows that the receipt's lists add up, since each stream is on just one line of each.
part of focus

proof fn each_stream_has_one_kind(focus: Focus, books: Books) {
  claim Focus { ..focus, kind: none }.total(books)
    == Focus { ..focus, kind: :weekly }.total(books)
      + Focus { ..focus, kind: :monthly }.total(books)
      + Focus { ..focus, kind: :yearly }.total(books)
      + Focus { ..focus, kind: :habit }.total(books)
      + Focus { ..focus, kind: :one_time }.total(books)
}

proof fn lines_add_up(lines: [Share], streams: [Stream], pick_for: fn(Source) -> Pick) {
  require lines.all_distinct(it => it.pick)
  require every stream in streams {
    any line in lines { line.pick == pick_for(stream.source) }
  }

  require every line in lines {
    line.amount()
      == streams.sum(it => if pick_for(it.source) == line.pick { it.ordinary() } else { 0 })
  }

  claim total_of(lines) == streams.sum(it => it.ordinary())

  sum_by_rows_or_columns(
    lines,
    streams,
    (line, stream) => if pick_for(stream.source) == line.pick { stream.ordinary() } else { 0 },
    it => it.amount(),
    it => it.ordinary(),
  )
}
