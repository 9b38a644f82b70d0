import ./helpers { card_of }

test "a change waits until it's written, or until storage gets another for the same entry" {
  var backlog = Backlog(Notebook())
  backlog.change(it => {
    it.set_open_tray(:square)
    it.set_cut(card_of(:dozen, "AAA.-....-...."))
    it.set_cut(card_of(:square, "AAAA-....-....-...."))
  })

  backlog.mark_written(Map.of([Entry.open_tray], entry => (entry, "square")))
  expect backlog.stored.open_tray() == :square and backlog.unwritten.size == 2

  var newest = copy backlog.stored
  newest.set_cut(card_of(:dozen, "....-AAAA-...."))
  backlog.follow(newest)
  expect backlog.unwritten.keys() == [Entry.cut(:square)]
  expect backlog.notebook().cut(:dozen).spelled() == "....-AAAA-...."
  expect backlog.notebook().cut(:square).spelled() == "AAAA-....-....-...."
}
