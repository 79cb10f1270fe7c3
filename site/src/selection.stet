// What has been clicked, and the figures that follow from that.
import ./household
import ./rules/focus { Focus, Pick }

pub var focus = Focus {}

pub live picks = @focus.picks()
pub live books = @focus.narrow(household.books)
pub live ordinary = @books.ordinary()

pub fn toggle(pick: Pick) { look_at(@focus.toggled(pick)) }

pub fn look_at(next: Focus) { @focus = next }
