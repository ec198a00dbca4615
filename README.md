# One Fair Trial

This HTTP service gives each customer one free trial, however many accounts they sign up, and counts only the days on which they use the product. By default, a trial has 14 active days to use within 45 calendar days.

The product reports each sign-up with opaque *labels* for its company domain and its payment method. Accounts that share a label are *linked* in a *group*, even through a chain of others. A group has one trial, on the terms of its first sign-up, so a colleague who joins late gets what remains.

Sales staff can extend a trial, cut a link that's a mistake, or mark a label as *public*, so that a mail provider's domain or an agency's card links nobody. Groups are worked out on each read, so every change takes effect at once. NOTES.md has the finer rules.

## Running it

Build the server, and start it with one token for the product and one for Sam in sales:

    stet build
    PRODUCT_TOKENS=app:[REDACTED] SALES_TOKENS=sam:[REDACTED] tmp/main

In another terminal, define a command for each caller:

    app() { curl -s -H 'Authorization: Bearer [REDACTED]' 127.0.0.1:8080"$@"; echo; }
    sam() { curl -s -H 'Authorization: Bearer [REDACTED]' 127.0.0.1:8080"$@"; echo; }

At each visit, the product asks for the trial, lets the user in if its `status` is `open`, and then reports their use. Here Ann signs up and uses a day. Bo signs up with the same card, and so shares her trial:

    app /accounts --json '{"id": "ann", "domain": "d-acme", "payment": "card-7"}'
    app /accounts/ann/trial     # "status":"open" and "days_left":14
    app /accounts/ann/activity --json '{}'
    app /accounts --json '{"id": "bo", "domain": "d-bolt", "payment": "card-7"}'
    app /accounts/bo/trial      # "days_left":13

They turn out to work for different firms. Sam cuts the link, and gives Bo five more active days and another week to use them in:

    sam /accounts/bo/cuts --json '{"link": "payment", "reason": "an agency paid for both"}'
    sam /accounts/bo/extensions --json '{"active_days": 5, "calendar_days": 7}'
    app /accounts/bo/trial      # "days_left":19

## What's proved, and what's only tested

`stet prove --thorough` checks the proofs, and `stet test --thorough --scripts` runs the tests.

**These are proved of groups and trials:**
- A group is exactly the accounts that a chain of shared labels leads to, leaving out public labels and cut links.
- A group is charged for exactly the days on which one of its accounts was active, and for each of them once.
- Its trial has the first sign-up's start and terms, plus every extension's active days. Its deadline is the latest of the first sign-up's and those that the extensions give.
- A trial is open just when using it today would keep the group within its days and its deadline.
- At the moment when calendar days are granted, the group gets exactly that many more, and none of them is already past. Only the end of 9999 stops them short. They don't change its active days.
- While a link stands cut, every account has the trial that it would have had if that link had never existed. The groups that are found for a cut are those at its two ends, and nobody is in both.
- If an account signs up with no card and adds one later, everyone has the group and the trial that they'd have had if it had come with the sign-up, unless that link is cut or would have been. The same goes for a domain.
- The list of groups takes each group at its first sign-up, and at no other account.

**These are proved of writes:**
- Each of today's routes makes just the change that was asked for, and doesn't then discard it. Whether that change is accepted depends only on the request, the date, and the one account or label that it names.
- No route makes more than one change. None makes any for a request with a query parameter, or for a `DELETE` whose body has more in it than braces and white space.
- No route removes a sign-up, changes its start or its terms, forgets a day of use, or loses a label or the record of a cut that stands. None gives an account the same label twice, or takes more than one of its extensions at a time.
- Only a caller with the role of sales can change an extension, a cut or a public mark.

The last two are also checked on every change.

**The proofs stop short in these ways:**
- They take the store's word for its tables, its indexes and its saving, and that each new id sorts after the earlier ones.
- They say nothing of a request that panics, never ends, or runs out of memory or time.
- Those about labels, cuts and the order of sign-ups are for data that began empty. Those that compare two histories are for one link at a time and today's kinds of write, and give both histories the same days of use.

**The rest is only tested:**
- Requests are read correctly, and each reply has the right status and shows what the proved code found, page by page. Generated histories are run on the server and compared with a plain model.
- Each token gets the right role, only sales can see groups, and bad settings are refused.
- Acknowledged writes survive crashes, power cuts and callers who act at the same time, and a keyed retry does nothing twice.
- No series of requests causes a panic.
- Scripts try groups of 20,000 accounts, an account with 20,000 cards and 110,000 reports from one customer, and time the list of groups.

## Advice for the product and for sales

**Before launch, mark the common mail domains as public,** by the labels that the product will send for them. None is marked at first, so everyone at one mail provider would share one trial.

**Have the product check that a person belongs to their domain** before it sends that domain. The service takes its word for every label, so without that check, a stranger with an old card can end a company's trial or share its extension.

**Send each new card or checked domain, and then ask for the trial again,** since the account may now share one that's spent. It's safe to send the same card at every visit.

**To retry a write safely, send the same `Idempotency-Key` header,** within a day by the server's clock. Without one, a repeated extension is granted twice. A report of use that may be retried should name its `day` instead, or it counts for the day on which it arrives.

**To give a customer another week, grant 7 `calendar_days`,** and tell them the reply's `deadline`. The days count on from the group's deadline, or begin today if that has passed. They're counted again after a withdrawal, a cut, a mark or a join, so that date may move earlier, even into the past. After a cut, look at both sides' deadlines, and grant again if need be.

## Routes

Both the product and sales may call these four. A `?` marks a field that may be left out, and dates are in UTC, as `2027-03-01`.

| Route | Body | What it does |
|-|-|-|
| `POST /accounts` | `id`, `domain?`, `payment?` | Records a sign-up, or gives 409 if the id is taken |
| `POST /accounts/:id/labels` | `domain?`, `payment?` | Adds one or both to the account's labels, and gives 204. One that it was already given changes nothing, and stays cut if it was cut |
| `GET /accounts/:id/trial` | | Gives `status` (`open`, `used_up` or `expired`), `today`, `started`, `deadline`, `days_allowed`, `days_used` and `days_left` |
| `POST /accounts/:id/activity` | `day?` | Records use today, or on an earlier day since the sign-up |

Only sales may call the rest.

| Route | Body | What it does |
|-|-|-|
| `GET /groups` | | Lists each group's first account, size and trial |
| `GET /accounts/:id/group` | | Gives the group's trial and active days, and its accounts with their labels, days, extensions and cuts |
| `POST /accounts/:id/extensions` | `active_days?`, `calendar_days?`, `deadline?`, `reason?` | Grants more active days, a later deadline or both. Give the deadline as `calendar_days` or as a date, but not both |
| `DELETE /accounts/:id/extensions/:extension_id` | | Withdraws an extension |
| `POST /accounts/:id/cuts` | `link` (`domain` or `payment`), `label?`, `reason?` | Parts the account from that label, which by default is its sign-up's, and gives the `groups` on each side. There's just one if another link still joins them, or the label is public. Gives 409 if the account was never given it |
| `POST /accounts/:id/cuts/remove` | `link`, `label` | Restores that link, or gives 404 if there's no such cut |
| `DELETE /accounts/:id/cuts/:link` | | Restores the link to the label that was given at sign-up |
| `GET /public-domains` | | Lists the public `domains`, each with `domain`, `by` and `at` |
| `POST /public-domains` | `domain` | Marks a domain as public |
| `POST /public-domains/remove` | `domain` | Removes the mark, or gives 404 if there's none |
| `GET /public-payments` | | Lists the public `payments`, each with `payment`, `by` and `at` |
| `POST /public-payments` | `payment` | Marks a payment method as public |
| `POST /public-payments/remove` | `payment` | Removes the mark, or gives 404 if there's none |

- An account's `labels` are all that it was ever given, oldest first, each with `link`, `label`, `added`, `cut` and `public`. Its `cuts` are in that order too. Its `domain` and `payment` are the sign-up's, or null if absent or cut.
- An extension has `id`, `active_days`, `calendar_days`, `deadline`, `reason`, `by` and `at`, with null for what it didn't give. If it gave calendar days, its `deadline` is the date to which they move the trial.
- Lists come in pages. Pass `?limit=` (50 by default, up to 200), and a reply's `next` as `?from=`.
- A write gets 400 for an unknown field or any query parameter, and so does a `DELETE` with a body other than `{}`. A read ignores parameters that it doesn't know.
- An error is `{"error": CODE, "message": TEXT}`. `GET /healthz` needs no token.

## Settings

| Setting | Default | Meaning |
|-|-|-|
| `PRODUCT_TOKENS`, `SALES_TOKENS` | required | Bearer tokens, as `name:token,name:token` |
| `TRIAL_ACTIVE_DAYS` | 14 | The days of use in a new trial |
| `TRIAL_CALENDAR_DAYS` | 45 | The days until it expires: more than the above, and at most 3,650 |
| `HOST`, `PORT`, `DATA` | 127.0.0.1, 8080, data | Where it listens, and the folder for its data |

## Limits

An id is up to 128 letters, digits and `- _ . @ +`, and can't begin with a dot. A label is up to 512 bytes, and a reason up to 500. An account may have 100 extensions, each of up to 3,650 days. Only memory limits the idempotency keys, at a few hundred bytes each, and once they fill it, writes with a new key get 507.

Groups have no size limit, but reading a trial goes through the whole group. So does a grant of `calendar_days`, and other writes wait for that. These figures are for four cores and the longest labels:
- At 20,000 accounts, a read takes 50 to 140 ms, and 100 at once hold up other customers for 1 to 4 seconds.
- **Up to 50,000 is safe,** if each has one domain and one card. Reads and grants take up to half a second.
- Beyond that, a grant of `calendar_days` may be refused with 422 or 413, and then grants nothing. A `deadline` or `active_days` can still be granted.
- By 110,000, reads fail with 507, as does a page of `GET /groups` that reaches the group. A cut is saved, but answers 500. Marking the shared label as public ends all of that, but you'll have to get that label from the product.
- With 1,000 labels on one account, a read takes about 5 ms, and with 150,000 about 500 ms. At 250,000 it fails, and no single mark or cut ends that.

At the default page size, the whole list of groups takes 1 to 7 seconds for 70,000 to 100,000 accounts in the shapes of group that were tried, and since groups aren't stored, other shapes may be slower.
