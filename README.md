# One Fair Trial

An HTTP service that links sign-ups belonging to the same customer, gives them one trial between them, and counts only the days on which they use the product.

Accounts that share a company domain or a payment method form a group, even through a chain of others. An account can hold any number of each, and one that's added later links just as one given at sign-up does. A label that sales have marked as public, such as a mail provider's domain or an agency's card, links nobody. A group has the terms of its first sign-up, plus its accounts' extensions. Only facts about single accounts and labels are stored, and groups are worked out on each read, so a cut takes effect at once and leaves no trace in either trial. NOTES.md has the finer rules.

## Running it

    stet build
    PRODUCT_TOKENS=app:[REDACTED] SALES_TOKENS=sam:[REDACTED] tmp/main

| Setting | Default | Meaning |
|-|-|-|
| `PRODUCT_TOKENS`, `SALES_TOKENS` | required | Bearer tokens, as `name:token,name:token` |
| `TRIAL_ACTIVE_DAYS` | 14 | The days of use in a new trial |
| `TRIAL_CALENDAR_DAYS` | 45 | The days until it expires: more than the above, and at most 3,650 |
| `HOST`, `PORT`, `DATA` | 127.0.0.1, 8080, data | Where it listens, and the folder for its data |

**Before launch, mark the common mail domains as public,** by the labels that the product will send for them. None is marked at first, so everyone at one mail provider would be one group, with one trial.

Groups have no size limit and no cache, and each read of a trial goes through the whole group. On four cores, with the longest labels:
- **At 20,000 accounts, reads are slow.** Each takes 50 to 140 ms, and 100 at once hold up other customers' reads for 1 to 4 seconds.
- **Up to 50,000 is safe,** if each has one domain and one card. Reads and grants work, and take up to half a second.
- **Beyond that, a grant of `calendar_days` may be refused,** with 422 `over_cpu` or 413 `over_memory`. A refused grant grants nothing, and may come before reads fail: 422 has been seen at 100,000, where they still worked.
- **By 110,000, reads fail** with 507, and so does a page of `GET /groups` that reaches the group. A cut in it is saved, but answers 500.

Marking the shared label as public ends all of that at once. Once a group is too large to read, get the label to mark from the product, as you do before launch.

**For an account with 1,000 labels,** each of the longest, adding one takes about 1 ms, and reading its trial about 5 ms. Adding takes no longer with more, but a read goes through all of the group's labels. It takes about 60 ms at 20,000 and 500 ms at 150,000. At 250,000 it fails as above, and no single mark or cut ends that.

**The whole list of groups takes time roughly in proportion to the accounts and their labels,** for every shape of group that was tried. Since groups aren't stored, that isn't promised of every shape. At the default page size, 70,000 accounts take 1 to 2 seconds, whether they're all alone or 20,000 of them share a domain. So do 100,000 in groups of 5 or of 50. Where those 20,000 are joined only by long chains of labels, it takes up to 7 seconds. The page that shows a large group takes two or three times as long as reading its trial.

**A grant of `calendar_days` goes through the whole group too,** to find the date for its reply, and other writes wait for it. It takes as long as a read. Where the group is too large for it, a `deadline` or `active_days` can still be granted.

Ann and Bo sign up with the same card, and Bo inherits the day that Ann has used. Then sales cut the link, and give Bo five more days:

    app() { curl -s -H 'Authorization: Bearer [REDACTED]' 127.0.0.1:8080"$@"; echo; }
    sam() { curl -s -H 'Authorization: Bearer [REDACTED]' 127.0.0.1:8080"$@"; echo; }

    app /accounts --json '{"id": "ann", "domain": "d-acme", "payment": "card-7"}'
    app /accounts/ann/activity --json '{}'
    app /accounts --json '{"id": "bo", "domain": "d-bolt", "payment": "card-7"}'
    app /accounts/bo/trial      # "days_left":13

    sam /accounts/bo/cuts --json '{"link": "payment", "reason": "an agency paid for both"}'
    sam /accounts/bo/extensions --json '{"active_days": 5}'
    app /accounts/bo/trial      # "days_left":19

**To give a customer another week,** grant 7 calendar days to any of their accounts, and tell them the reply's `deadline`:

    sam /accounts/bo/extensions --json '{"calendar_days": 7, "reason": "asked for another week"}'

That moves the whole group's deadline 7 days later. If the trial has expired, today is the first of the 7. It adds no active days, so if they're short of those too, send `{"calendar_days": 7, "active_days": 7}`.

**A date that a customer was told may move earlier,** since calendar days are counted again when the group or its extensions change. After a cut, look at both sides' deadlines in its reply, and grant again if need be.

## Routes

The product asks for the trial, lets the user in if its `status` is `open`, and then reports their use. Sales staff may call these four too. A `?` marks a field that may be left out, and dates are in UTC, as `2027-03-01`.

| Route | Body | What it does |
|-|-|-|
| `POST /accounts` | `id`, `domain?`, `payment?` | Records a sign-up, or gives 409 if the id is taken |
| `POST /accounts/:id/labels` | `domain?`, `payment?` | Adds one or both to the account's labels, and gives 204. One that it was already given changes nothing, and stays cut if it was cut |
| `GET /accounts/:id/trial` | | Gives `status` (`open`, `used_up` or `expired`), `today`, `started`, `deadline`, `days_allowed`, `days_used` and `days_left` |
| `POST /accounts/:id/activity` | `day?` | Records use today, or on an earlier day since the sign-up |

**If you're connecting the product, have it check that a person belongs to their domain** before it sends that domain. The service takes its word for every label, and one that joins two groups takes effect at once. Without that check, a stranger with an old card can end a company's trial or share its extension.

**Send each new card or checked domain to `POST /accounts/:id/labels`, and then ask for the trial again,** since the account may now share one that's spent. It's safe to send the same card at every visit.

Only sales staff may call the rest.

| Route | Body | What it does |
|-|-|-|
| `GET /groups` | | Lists each group's first account, size and trial |
| `GET /accounts/:id/group` | | Gives the group's trial and active days, and its accounts with their labels, days, extensions and cuts |
| `POST /accounts/:id/extensions` | `active_days?`, `calendar_days?`, `deadline?`, `reason?` | Grants more active days, a later deadline or both. Give the deadline as a number of `calendar_days` to add or as a date, but not both |
| `DELETE /accounts/:id/extensions/:extension_id` | | Withdraws an extension |
| `POST /accounts/:id/cuts` | `link` (`domain` or `payment`), `label?`, `reason?` | Parts the account from that label, which by default is its sign-up's, and gives the `groups` on each side. There's just one if another link still joins them, or the label is public. Gives 409 if the account was never given it |
| `POST /accounts/:id/cuts/remove` | `link`, `label` | Restores that link, or gives 404 if there's no such cut |
| `DELETE /accounts/:id/cuts/:link` | | Restores the link to the label that was given at sign-up |
| `GET /public-domains` | | Lists the public domains |
| `POST /public-domains` | `domain` | Marks a domain as public |
| `POST /public-domains/remove` | `domain` | Removes the mark, or gives 404 if there's none |
| `GET /public-payments` | | Lists the public payment methods as `payments`, each with `payment`, `by` and `at` |
| `POST /public-payments` | `payment` | Marks a payment method as public |
| `POST /public-payments/remove` | `payment` | Removes the mark, or gives 404 if there's none |

- An account's `labels` are all that it was ever given, oldest first, each with `link`, `label`, `added`, `cut` and `public`. Its `cuts` are in that order too. Its `domain` and `payment` are the sign-up's, or null if absent or cut.
- An extension has `id`, `active_days`, `calendar_days`, `deadline`, `reason`, `by` and `at`, with null for what it didn't give. If it gave calendar days, its `deadline` is the date to which they move the trial, which is December 31, 9999 at the latest. That date can change if an earlier extension is withdrawn, or the group changes.
- Lists of groups, accounts and public labels come in pages. Pass `?limit=` (50 by default, up to 200), and a reply's `next` as `?from=`.
- An error is `{"error": CODE, "message": TEXT}`. `GET /healthz` needs no token.
- A write takes only the fields that are listed, and only in its body. An unknown field or any query parameter gets 400, and so does a `DELETE` with a body, unless that's empty or `{}`. The message says what wasn't taken. Nothing changes, an idempotency key isn't used up, and 401 and 403 come first. A read ignores parameters that it doesn't know.
- To retry a write safely, send the same `Idempotency-Key` header each time, within a day. A key lasts a day by the server's clock, so setting that forward ends it sooner. Without one, a repeated extension is granted twice. Only memory limits the number of keys: each takes a few hundred bytes for that day, and once they fill it, writes with a new key get 507.
- A report of use that may be retried should name its `day`, and then needs no key. Otherwise it counts for the day on which it arrives, which may be the next one.
- An id is up to 128 letters, digits and `- _ . @ +`, and can't begin with a dot. A label is up to 512 bytes, and a reason up to 500. An account may have 100 extensions, each of up to 3,650 days.

## What's proved, and what isn't

**Proved, about groups and trials:**
- A group is exactly the accounts that a chain of shared domains and payment methods leads to, whenever they were given, leaving out those that are public or cut. Someone who holds only public labels is alone.
- A group's active days are exactly those on which one of its accounts was active, each counted once.
- A group's trial has the first sign-up's start and terms, plus every extension's active days. A later colleague's own terms add nothing, and a new sign-up never counts as earlier than an old one.
- Its deadline is the latest of the first sign-up's and those that the extensions give. Calendar days count on from the deadline that earlier grants left. If that deadline had passed, the day of the grant is the first of them.
- When calendar days are granted, everyone in the group gets exactly that many more, and none of them is already past. Only the end of 9999 stops them short. That's proved of the moment of the grant, and doesn't promise a date: a later withdrawal, cut, mark or join counts the days again, and can move them into the past.
- Calendar days don't change how many active days a group has used or is allowed.
- A trial is open just when using it today would keep the group within its days and its deadline.
- While a link stands cut, every account has exactly the trial that it would have had if that account had never been given that label, however often it was sent. That holds after any history of sign-ups, added labels, use, late reports, grants, withdrawals, cuts, restored links, and marks made or removed on domains and payment methods (src/history.stet).
- If an account signs up with no card and adds one later, every account has the group and the trial that it would have had if the card had come with the sign-up. The same goes for a domain. That holds after any such history, unless the link stands cut, or would have if the label had come with the sign-up.
- The groups that are found for a cut are those at its two ends, and nobody is in both.
- The list of groups takes a group at its first sign-up and at no other account, with the same accounts and trial that are found for its own page. Going through the accounts a page at a time, and making the rows, is only tested.

**Proved, about writes:**
- Each of today's routes makes just the change that was asked for, and doesn't then discard it. Use is recorded whatever the state of the trial, a grant gets a new id, a withdrawal takes only the extension that's named, and cutting or restoring a link touches only that label and its cut.
- Whether a write is accepted depends only on the request, the date, and the one account or label that it names.
- Adding labels to an account that exists stores each new one, uncut and with today's date, and changes nothing else. One that the account was already given keeps its date, and its cut if it has one.
- Marking a label as public, or removing its mark, changes that one mark and nothing else: no account, no cut, and no mark of the other kind. Marking it again keeps the first mark.
- No route, including any that's added later, makes more than one change.
- No route, including any that's added later, makes a change for a request that has a query parameter, or for a `DELETE` whose body has more in it than braces and white space.
- No route, including any that's added later, removes a sign-up, changes its start or its terms, forgets a day of use, or loses a label or the record of a cut that stands. None gives an account the same label twice, or changes an added label's date or place. None takes more than one extension from an account at a time.
- Only a caller with the role of sales can grant or withdraw an extension, cut or restore a link, or say which domains and payment methods are public.

The rules in the last two lines are also checked on every change.

**Where the proofs stop:**
- They take the store's word for its tables, its indexes and its saving, and that each new id sorts after the earlier ones, which is what puts grants in order.
- They say nothing of a request that panics, never ends, or runs out of memory or time. So a very large group's trial may be unreadable, and a grant of calendar days to it may be refused (see "Running it").
- Apart from the one about queries and bodies, they begin once the request has been read and its caller is known. They end at the stored change or the trial that's worked out. They don't cover the reply, except that a change never returns an error status that would undo it.
- The proofs about cuts and late labels are for one link at a time, for data that began empty, and for the kinds of write that exist today. They give both histories the same days of use, so they don't make up for a day on which a mistaken link kept someone out.
- Those about adding, cutting and restoring a label take it that no account has a label stored twice. That's proved of empty data, and of every change to data in which it holds.

**Only tested:**
- That requests are read correctly, and that replies have the right status and show what the proved code found, for the right account and day. Generated histories are run on the server against a plain model, against a world in which none of the cut links existed, and against one in which the labels came at sign-up.
- That a `POST` with an unknown field is refused. Also that a refusal of a field, a query or a body is a 400 that says what wasn't taken, comes after 401 and 403, and leaves its idempotency key unused.
- That sales are shown all of an account's labels and cuts, with their dates, in order of arrival.
- That the reply to a grant, and each extension that sales are shown, has the date that was worked out for it, and that a keyed retry gets the same one.
- That a token gets the right role, and that only sales can see groups. Also settings and paging.
- That acknowledged writes survive crashes, power cuts and callers who act at the same time.
- That no series of requests causes a panic.
- Size. Reading a trial takes time and memory in proportion to its group's accounts and labels (see "Running it"), and a script tries 20,000 accounts on one domain, with a grant of calendar days, and as many on one card. Another gives one account 20,000 cards, and a third checks that 110,000 reports from one customer don't get the next one refused.
- The speed of the list of groups. A script times it for seven shapes of group in three orders of id, and slow/long_lists.stet for 70,000 and 100,000 accounts.
