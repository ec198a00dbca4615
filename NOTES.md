# Notes

## What must always hold
1. Customers who share a company domain or a payment method, directly or through others, have one trial, and nobody else is in it. A label that's public never links anyone, whenever they signed up.
2. We're only charged for days on which one of us used the product, and for each such day once.
3. A colleague who joins late gets what remains of our trial: no more, and no less.
4. Once I've given a card or a domain, however late, I have exactly the group and the trial that I'd have had by giving it at sign-up.
5. After any link is cut, each side has exactly the trial that it would have had if that account had never been given that label, however often it was sent, and whatever was marked as public before or since.
6. A trial is open until its active days are spent or its deadline has passed.
7. When sales give us 7 calendar days, we get 7 more than we had, and none of them is already past. Only December 31, 9999 stops them short. They never change how many active days we've used or have left.
8. Only sales staff can grant or withdraw an extension, cut or restore a link, and mark a label as public or remove its mark.
9. A sign-up, a label, a day of use, an extension or a cut that was acknowledged is never lost. An extension or a cut goes only when sales undo that very one, and never because of a mark, its removal or anything that the product sends.
10. A write never does something other than what I asked. If it can't use part of my query or body, it's refused and changes nothing.
11. The list of groups shows every group once, with the size and the trial that its own page shows.

## Other rules

### Days
- The day of the sign-up is the first calendar day, and the deadline is the last day on which the trial is open. The last active day lasts until midnight UTC, for everyone in the group.
- Neither signing up nor adding a label is use. The service turns nobody away itself, so use that's reported after a trial is over is still counted.
- An expired trial still shows its unspent days in `days_left`.
- An account keeps the terms that were in force when it signed up, so new settings apply only to later sign-ups.

### Labels
- Labels are compared byte for byte. A domain and a payment method that are spelled alike don't match, and a mark on one does nothing to the other.
- An account may gain any number of labels of each kind, whatever the state of its trial. It keeps the earlier ones, so a card that's been replaced still links.
- A label that's sent again keeps its date and its place, and a new label that comes with it is still added. Labels are in order of arrival even if the clock was set back, with the domain first if two came together.
- Groups that are joined have the active days and the extensions of both, including those from before. So a join may shorten, lengthen or reopen a trial.

### Public marks
- A mark, or its removal, regroups earlier and later sign-ups alike, and a label can be marked before anyone holds it. Its holders keep it, and sales still see it.
- Marking a label again keeps the first mark's author and time.

### Cuts
- A link is one account's hold on one label, and can be cut or restored even while that label is public. A cut parts the account from everyone who holds the label, now or later, but any account that holds a linking label of each side joins them again.
- A cut that names no label never means an added one, even if the sign-up had none of that kind and just one has been added since.
- Cutting a link that's cut already succeeds, and keeps the first reason. The reply shows the groups as they are now, even for a keyed retry.
- An extension stays with the account that it was granted to, and so with that account's side of a cut.
- A day on which a mistaken link kept someone out isn't use, and isn't added to their deadline either. Sales can grant an extension for that.

### Extensions
- Active days add up, and pay first for any days that the group has used beyond its allowance. They don't move the deadline, so alone they don't reopen a trial that has expired, just as calendar days alone don't reopen one that's used up.
- A group's extensions move its deadline in the order in which they were granted, whichever accounts have them, and even if the clock was set back. A `deadline` wins only if it's later than the one that those before it left.
- Calendar days are counted for the group as it is now, as if it had always been so: two groups that were each given 7 have 14 once they're joined. An extension shows its `deadline` as it's now counted, but a keyed retry of its grant gets the first reply.

### Requests
- A `?` with no parameter after it isn't a query. A `DELETE`'s `{}` may have white space in or around it, but a body of only white space isn't empty.
- A refusal of a field, a query or a body names just the first thing that wasn't taken. It comes after 401 and 403, and leaves the idempotency key unused.
