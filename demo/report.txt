Advertising still owed at the end of 2027-02-15

Sponsor          Promised  Outstanding  On its way  Refund due  Next refund
Acme Mattresses    10,000          900         700        0.00  2027-03-19
Bolt Coffee         6,000        2,000           0       40.00  -
Cedar Bank          9,000          400           0        0.00  2027-04-03

Acme Mattresses, contract acme-q1, promise acme-1: short
  10,000 promised = 9,100 delivered + 0 refunded + 0 waived + 900 outstanding
  700 on its way, 200 still to arrange.
  If no more arrive, a refund of 22.50 is due on 2027-03-19.
  cold-cases/41/mid has no figure for 12 of its days.
  cold-cases/44/mid has no figure for 13 of its days.
  Spot                 From        Through     State     Expected  Counted  Credited  Short
  cold-cases/41/mid    2027-01-04  2027-01-17  closed      10,000    7,000     7,000  3,000
  cold-cases/44/mid    2027-01-25  2027-02-07  closed       3,000    2,100     2,100    900
  night-kitchen/7/mid  2027-02-18  2027-03-03  upcoming       700        0         0      -

Bolt Coffee, contract bolt-q1, promise bolt-1: refund due
  6,000 promised = 3,900 delivered + 0 refunded + 100 waived + 2,000 outstanding
  A refund of 40.00 has been due since 2027-02-08.
  cold-cases/41/pre has no figure for 12 of its days.
  cold-cases/44/pre has no figure for 13 of its days.
  Spot               From        Through     State   Expected  Counted  Credited  Short
  cold-cases/41/pre  2027-01-04  2027-01-17  closed     6,000    1,800     1,800  4,200
  cold-cases/44/pre  2027-01-25  2027-02-07  closed     4,200    2,100     2,100  2,100

Cedar Bank, contract cedar-q1, promise cedar-1: counting
  9,000 promised = 8,600 delivered + 0 refunded + 0 waived + 400 outstanding
  Campaign: 2 of 3 paid spots closed. They lack 400 of their minimums.
  0 on its way, 400 still to arrange.
  If no more arrive, a refund of 10.67 is due on 2027-04-03.
  cold-cases/41/post has no figure for 12 of its days.
  cold-cases/44/post has no figure for 13 of its days.
  Spot                 From        Through     State     Expected  Counted  Credited  Short
  cold-cases/41/post   2027-01-04  2027-01-17  closed       4,000    7,000     6,500      -
  cold-cases/44/post   2027-01-25  2027-02-07  closed       4,000    2,100     2,100  1,900
  night-kitchen/7/pre  2027-02-18  2027-03-03  upcoming     1,000        0         0      -
