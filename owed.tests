// test/library.sh uses the library from another project, with a book that's read from JSON.

test "a book can be built in code, and a refusal of it prints its place and its reason" {
  date = Date.of(2027, 3, 1) else panic("that's a date")
  spot = Spot { show: "crime", episode: "1", slot: "mid" }
  contract = Contract {
    id: "c",
    sponsor: "Acme",
    terms: Terms { window_days: 14, make_good_days: 30 },
    promises: [Promise { id: "p", spot, airs_by: date, downloads: 1000, price: 50.00 }],
  }

  release: Event = :released(Release { date, show: "crime", episode: "1" })
  figure: Event = :downloads(Downloads { date, show: "crime", episode: "1", count: 700 })
  var book = Book { contracts: [contract], history: [release, figure] }
  expect report(book, date).promises[0].balance.outstanding == 300

  book.history.push(release)
  expect report(book, date) fails Refusal(refusal)
    and "{refusal}" == "history[2]: the episode has already been released"
}
