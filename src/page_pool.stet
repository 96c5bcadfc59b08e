// Lends pages to the cores, and keeps each for the core that last wrote it. A core fills its own
// page much faster than a new one or another core's, since it has that in its cache.
import tasks
import ./page { Page }

pub data Loan { core: Int, page: Page }

pub type Shelf { loans: List<Loan> = [] }

pub fn Shelf.new() -> Shelf { Shelf {} }

pub fn Shelf.lend(edit self, core: Int) -> Page {
  own = @loans.find_last_where(loan => loan.core == core)
  loan = if own is some(at) { @loans.remove(at) } else { @loans.pop() }
  if take loan is some(found) { take found.page } else { Page.new() }
}

pub fn Shelf.take_back(edit self, take loan: Loan) { @loans.push(loan) }

pub locked port PagePool = Shelf { lend, take_back }

// Returns an empty page.
pub fn borrow() -> Loan {
  core = tasks.current_unit().core()
  var page = PagePool.lend(core)
  page.clear()
  Loan { core, page }
}
