// What the cores that read a capture share with their caller, in scan.stet and in stream.stet. They
// take a strip, and leave it finished, along with the panels that each has stored.
import ./shelf { Shelf, Stock }
import ./strip { Finished, Strip }

// `strip` is none while a core has it.
pub port type Tray { strip: Strip?, finished: Finished? = none, stocks: List<Stock> = [] }

pub locked port Handover = Tray

pub fn Tray.new(take strip: Strip) -> Tray { Tray { strip } }

pub fn Tray.take_strip(edit self) -> Strip? { @strip.take() }

pub fn Tray.put_strip(edit self, take strip: Strip) { @strip = strip }

pub fn Tray.put_finished(edit self, take finished: Finished) { @finished = finished }

pub fn Tray.put_stock(edit self, take stock: Stock) { @stocks.push(stock) }

pub fn Tray.take_all(edit self) -> (Finished?, List<Stock>) {
  (@finished.take(), replace(edit @stocks, []))
}

// Call this once the cores have ended. It shelves their panels, and returns none if they were
// canceled before the strip was finished.
pub fn collect(edit shelf: Shelf) -> Finished? {
  (finished, stocks) = Handover.take_all()
  for stock in take stocks { shelf.add(stock) }
  finished
}
