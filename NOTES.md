# Notes

## Open questions
1. Is it enough that the list of groups is in proportion to the accounts and labels for every shape that was tried? It can't be promised of all shapes while no group is stored, since each page has to find out afresh whether an account has an earlier colleague, and a group could be built to hide that one. For now nothing is stored. At worst a page takes a few times as long as reading every group once.

## What must always hold
1. Customers who share a company domain that isn't public or a payment method that isn't public, directly or through others, have one trial, and nobody else is in it.
2. We're only charged for days on which one of us used the product, and for each such day once.
3. Sharing a public domain or a public payment method never links me to anyone, whenever either of us signed up.
4. A colleague who joins late gets what remains of our trial: no more, and no less.
5. After any link is cut, each side has exactly the trial that it would have had if that account had never been given that label, however often it was sent, and whatever was marked as public before or since.
6. A trial is open until its active days are spent or its deadline has passed. Only sales staff grant extensions, though joining two groups may shorten, lengthen or reopen a trial.
7. A sign-up, a day of use, an extension or a cut that was acknowledged is never lost. An extension or a cut goes only when sales undo that very one.
8. Only sales staff can mark a domain or a payment method as public, or remove its mark, and neither loses anyone's label, day of use, extension or cut.
9. Once I've given a card or a domain, however late, I have exactly the group and the trial that I'd have had by giving it at sign-up.
10. A label that was acknowledged is never lost, and nothing that the product sends removes one or undoes a cut.
11. When sales give us 7 calendar days, we get 7 more than we had, and none of them is already past. Only December 31, 9999 stops them short.
12. Calendar days never change how many active days we've used or have left.
13. A write never does something other than what I asked. If it can't use part of my query or body, it's refused and changes nothing.
14. The list of groups shows every group once, with the size and the trial that its own page shows.

## Other rules
- A `?` with no parameter after it isn't a query. A `DELETE`'s `{}` may have white space in or around it, but a body of only white space isn't empty. A refusal names just the first parameter or field that wasn't taken.
- Labels are compared byte for byte. A domain never matches a payment method, even if they're spelled alike, and a mark on one does nothing to the other.
- An account may gain any number of labels of each kind, whatever the state of its trial. It keeps the earlier ones, so a card that's been replaced still links. The owner accepts that with enough of them its trial can't be read, at the size that README.md gives.
- Sending a label that the account was already given, at sign-up or since, changes nothing: it keeps its date and its place, and stays cut if it was cut. A new label that comes with it is still added.
- An account's labels and cuts are shown in the order in which the labels arrived, even if the clock was set back, with the domain first if two came together. Its `domain` and `payment` are only ever the sign-up's.
- A link is one account's hold on any one of its labels. Cutting it parts that account from everyone who shares the label, now or later. They stay in one group if another link still joins them, and any account that comes to hold both sides' labels joins them again, unless one of those labels is public.
- A cut that names no label means the sign-up's label of that kind, even if there was none and just one has been added since. A label can't be cut before the account has been given it.
- After a cut, an extension stays with the account that it was granted to, and so with that account's side.
- A sign-up or an added label that joins two groups takes effect at once, and never waits for sales. They become one, with the terms of the earliest sign-up, and the active days and extensions of both, including those from before they were joined. If they've used more days than they're allowed, an extension pays for those first.
- A day is a date in UTC, since colleagues may be in different time zones.
- The day of the sign-up is the first calendar day, and the deadline is the last day on which the trial is open. Neither signing up nor adding a label is use.
- The last active day lasts until midnight, for everyone in the group.
- An account keeps the terms that were in force when it signed up. New settings apply only to later sign-ups.
- Marking a domain or a payment method as public, or removing the mark, regroups earlier sign-ups at once, and applies to later ones. An account keeps a public label, sales still see it, and its other labels link it as before.
- A label can be marked before anyone holds it. Marking it again keeps the first mark's author and time.
- Marks and cuts are independent. A link to a public label can be cut or restored, and the cut's reply shows only the account's own group. Removing a mark restores no cut link.
- Extensions' active days add up. Active days alone don't move the deadline, so they don't reopen a trial that has expired, and calendar days alone don't reopen one that's used up.
- A group's extensions move its deadline in the order in which they were granted, whichever accounts have them, and even if the clock was set back. A `deadline` wins only if it's later than the one that those before it left. Calendar days count on from that one, or from the day of their grant, which is then the first of them, if it had passed by that day.
- Calendar days are a number of days, and not a promise of a date. After a withdrawal, a cut, a mark or a join, they're counted again for the group as it is then, as if it had always been so. Two groups that were each given 7 have 14 once they're joined. The extension's `deadline` shows the date as it's now counted, which may not be the one that the customer was told.
- A keyed retry of a grant gets the first reply, with the `deadline` that it had then.
- An expired trial still shows its unspent days in `days_left`, so go by `status`.
- Cutting a link that's cut already changes nothing, and keeps the first reason. The reply shows the groups as they are now, even for a retry.
- The service says that a trial is over, and the product turns the user away. Use that's reported after that is still recorded and counted, so a later extension pays for those days first.
- A day on which a mistaken link kept someone out isn't use, and isn't added to their deadline either. Sales can grant an extension for that.
