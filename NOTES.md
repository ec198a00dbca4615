# Notes

## Open questions
SPEC.md is a short brief. These are the places where another reading would change what users get.

1. **What is a link?** Here it's one account's hold on one of its two labels. Cutting it parts that account from everyone who shares the label, now or later. They stay in one group if another link still joins them. The other reading, a pair of accounts, would let any new sign-up with that label undo the cut. Even so, a cut doesn't keep two customers apart for good. If an agency pays for Acme and Bolt, each new Bolt colleague on its card joins them again, which may end Bolt's trial, until sales cut that account too. The alternative is to let sales mark a payment method as linking nobody, as they can a domain.
2. **Does the service refuse use once a trial is over?** It says that the trial is over, and the product turns the user away. Use that the product reports is always recorded. If a link could get a report refused, cutting that link couldn't give back the trial that would have been. A day on which a mistaken link kept someone out isn't use, and isn't added to their deadline either. Sales can grant an extension for that.
3. **Who keeps an extension after a cut?** The account that it was granted to, and so that account's side.
4. **What if a sign-up joins two groups?** They become one, with the terms of the earliest sign-up, the active days of both, and the extensions of both. That may end a trial at once. If they've used more days than they're allowed, an extension pays for those first. Joining may also lengthen or reopen one without sales, if the other group has an extension or began earlier on better terms, which is an exception to rule 6. The alternative is to hold such a sign-up for sales to approve. The service takes the product's word for both labels, so unless the product checks that a person belongs to their domain, a stranger with an old card can end a company's trial or share its extension.
5. **Whose day is it?** A day is a date in UTC, since colleagues may be in different time zones.
6. **How large may a group get?** There's no limit, and each read of a trial goes through the whole group. The likely cause of a huge one is a mail domain that isn't marked as public, and none is at first. On four cores, a group of 20,000 takes 50 ms a read, and 100 such reads at once held up other customers' for over a second. With the longest labels, a group of 120,000 can't be read at all (507), and nor can a page of `GET /groups` that reaches it. Marking the domain ends both at once. The alternatives are a cache of groups, or a limit on their size.

## What must always hold
1. Customers who share a company domain or a payment method, directly or through others, have one trial, and nobody else is in it.
2. We're only charged for days on which one of us used the product, and for each such day once.
3. Sharing a public domain never links me to anyone.
4. A colleague who joins late gets what remains of our trial: no more, and no less.
5. After a link is cut, each side has exactly the trial that it would have had if the link had never existed.
6. A trial is open until its active days are spent or its deadline has passed, and only sales staff can give it more. Question 4 has the one exception.
7. A sign-up, a day of use, an extension or a cut that was acknowledged is never lost. An extension or a cut goes only when sales undo that very one.

## Other rules
- Labels are compared byte for byte. A domain never matches a payment method, even if they're spelled alike.
- The day of the sign-up is the first calendar day, and the deadline is the last day on which the trial is open. Signing up isn't use.
- The last active day lasts until midnight, for everyone in the group.
- An account keeps the terms that were in force when it signed up. New settings apply only to later sign-ups.
- Marking a domain as public, or removing the mark, also regroups the accounts that signed up earlier.
- Extensions' active days add up, and the latest deadline wins. Active days alone don't move the deadline, so they don't reopen a trial that has expired.
- An expired trial still shows its unspent days in `days_left`, so go by `status`.
- Cutting a link that's cut already changes nothing, and keeps the first reason. The reply shows the groups as they are now, even for a retry.
- Use that's reported after a trial is over still counts, so a later extension pays for those days first.
