# Reviews

## January 7, 2027, after calendar days were added (f516e0e)

I found no wrong trial, lost data or panic. There are two bugs, and both need a very large group.

**Tried on the built server, on four cores:**
- 150 random histories of every kind of write, within one day and with kills, against a model of my own. All 7,739 comparisons agreed.
- Odd numbers, dates, ids, labels (NUL bytes, 512 bytes, look-alikes), paths, cursors and misspelled fields. No token, a wrong one, and the product's on sales' routes.
- 1,000 keyed grants of calendar days, each sent twice at once, and 3,000 more with a kill part way and then retries. Each counted once, and kept its date.
- A second server on the same data, and a journal cut in half: each refuses to start, and says why. Data that's reached through a link opens.
- Groups of 20,000 to 135,000 accounts, idle and under load.

**Tried on a simulated clock:** calendar days followed by a withdrawal, a cut or a join, and a clock that's a year fast.

### Bugs

1. **One large group makes every page of `GET /groups` slow, even the pages that don't show it.**
   - Input: 50,000 accounts that each have their own domain and card, and 20,000 with the unmarked domain `mail` and their own cards. Ids are 16 random hex digits, so the two kinds are mixed in id order. Follow `next` to the end of `GET /groups`, at the default page size.
   - Right: a few seconds. The large group is one row of the list, and reading it takes about 0.1 s. With `mail` marked as public, the list is longer (1,400 pages) and takes 1.6 s. README.md calls 20,000 accounts slow to read but working, and this list is where sales would find a domain that needs marking.
   - Seen: 80 s for 1,001 pages. With UUIDs and 64-byte labels, I stopped it at page 812 after 100 s. With eight more groups of 15,000, pages of 200 took a second each, and I stopped at 95 of about 250.

2. **A grant of calendar days sometimes gets 422 in a group that can still be read.** This is minor, since it says so and grants nothing.
   - Input: 100,000 accounts with 16-character ids, one 512-byte domain, and a 512-byte card each. Send `{"calendar_days": 1}` to `POST /accounts/:id/extensions` repeatedly, with other requests in between or alongside.
   - Right: 201. README.md says that the grant is refused only where reads fail, and then with 413.
   - Seen: 8 of 55 got 422 `over_cpu`, "ask for less at once", while the group's reads gave 200. It depends on the machine's speed: 20 of 20 passed in another run, and none failed at 60,000. At 135,000, where reads do fail, it was also 422 and not 413. Reads already gave 507 at 110,000, where README.md says 120,000.

### For the owner to decide

These follow README.md and NOTES.md, but could hurt a customer. Trials have 14 active days within 45.

1. **Should a date that a customer was told ever move earlier?** Calendar days are counted again from the day of their grant, so they can land in the past. "We get 7 more than we had, and none of them is already past" holds only at the moment of the grant, and nothing tells sales whose date has moved.
   - A cut: Ann and Bo sign up on March 1 with one card. On April 30 each is granted 7, and Bo is told May 13. On May 9 sales cut Bo's link. Both have now expired, with deadline May 6, so correcting a mistaken link locks both out. Sales have to grant again.
   - A join: Bo signs up on June 1, is granted 7 that day, and is told July 22. On June 20 he adds a card that an account from March 1 holds. His trial has expired, and his extension now shows June 7.
   - A withdrawal: Wi signs up on March 1, and is granted 7 that day and 7 on April 20, which makes April 28. Withdrawing the first leaves April 26. So withdrawing 7 days may take fewer than 7.
2. **Should sales be able to find the label that has made a group too large to read?** At 110,000 accounts, the group's page and the first page of `GET /groups` gave 507. Marking the label cures it, but labels are opaque and only the group's page shows them. The one way that I found, without asking the product, is to cut an account's domain (which answers 500, but is saved) and then read that account's group.

## January 7, 2027, a second look (288812a)

I found no new bug. The code hasn't changed since the review above, so its two bugs and two questions stand.

**Tried on the built server, on four cores:**
- Upgrades: 24 random histories, written by builds of the three earlier releases, and opened by each later one in turn or by today's at once. Every group, trial, cut and keyed retry was as before. An earlier build refuses data that it would lose, and leaves it whole.
- Odd idempotency keys, one key from two sellers, repeated JSON fields, odd settings and tokens, and paging through public labels with NUL bytes and long common beginnings.
- Memory filled with about 525,000 keys, and then a restart. Writes with a new key got 507, while retries, reads and writes without a key worked.
- A journal that's changed, emptied or removed stops the server from starting. One that has lost its last lines does too after a clean stop, but after a kill it starts without those writes, and logs that it was torn. Replacing it under a running server gives 503. So does moving its folder, within 3 s, and writes until then go to the moved folder.
- Other large shapes: a chain of 50,000 accounts that's cut in the middle, 20,000 grants in one group, and the group page, a cut and a grant for an account with 150,000 labels. All worked.
- Up to 300 reads at once of a group of 20,000 with the longest labels. All passed with `STET_MEMORY=512M`. With 256M up to a fifth got 503 or 507, and no other customer's request failed.

**Tried on a simulated clock:** 30 random histories over weeks or years, with late reports, the clock set back and power cuts, against a model of my own. All 2,700 trials agreed. Also 3,700 days of use on one account, and a keyed retry after a power cut in each hour of its day.

**More on bug 1 above:** it doesn't take one very large group. With 100,000 accounts and random ids, the whole of `GET /groups` takes 7 s for 2,000 groups of 50 (40 pages), against 1.3 s for 20,000 groups of 5 (400 pages).

### For the owner to decide

Neither is ruled out by README.md or NOTES.md.

1. **Should `DELETE /accounts/:id/cuts/:link` refuse a request that names a label?** It ignores the label, and may restore another link without warning.
   - Ann signs up with the card `agency`, and uses a day. Bo signs up with `agency`, and adds `visa`. Sales cut both of his links, and he has 14 days left.
   - They send `DELETE /accounts/bo/cuts/payment?label=visa`, or put `{"label": "visa"}` in its body, and get 204. `visa` is still cut. Bo is back in Ann's group with 13 left, and the record of the `agency` cut has gone.
   - In the same way, `POST /accounts/:id/activity?day=…` with the body `{}` charges today, whatever day is named, and no route takes a day back.
2. **Does it matter that correcting the clock can make a key expire early?** With the clock three days slow, sales grant 7 calendar days under a key. The clock is put right, and they retry an hour later. It's granted again, though README.md says that a retry within a day is safe. Sales can see both grants, and withdraw one.
