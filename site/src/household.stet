// Whose transactions the page is showing.
import ./rules/books { Books }
import ./sample/family { make_up }

pub live books = Books.of(make_up(0)) else panic("a made-up family has transactions")
