# Monthly Usage Meter
This server works out what a software service should bill its customers each month. The service charges for workers by the hour, and for the most seats in use at once. Its systems report over TCP when each resource starts, changes size and stops, and their reports may come twice, late or out of order.

Billing staff look for reports that seem wrong, withdraw them, close the month, and read a statement for each customer that traces every quantity to its reports. A closed statement never changes. Later evidence appears as an adjustment in the *open month*, which is the first that staff haven't begun to close. The meter gives quantities, and leaves prices and invoices to you.

## Running it
    stet build
    export REPORTER_TOKENS=fleet:change-me-reporter-token STAFF_TOKENS=ann:change-me-staff-token
    tmp/main --listen 127.0.0.1:7000 --first-month 2026-10 --data data

Each variable holds `name:token` pairs, separated by commas, and no token may be in both. `--first-month` is the first month to bill, and has to be the same at every start. `--data` is the folder that holds everything that's saved. There's no TLS, so keep the server on a private network or behind a proxy that adds it.

The server is ready once it prints `listening on 127.0.0.1:7000`. At its first start it also says that it made an empty journal, and gives two warnings. Neither needs anything done if you're only trying it out.

- **`DATA_THERE`.** The first says that the data folder has no store, which is right for a first start. Set `DATA_THERE=1` for every later one. The server then refuses to start if its data is missing, so a mistyped folder or an unmounted disk can't give you empty books.
- **`BACKUP_SENT`.** The second says that it knows of no backup on another machine, and comes at every start. For real data, run `stet release --verify` and then `stet deploy backup`, which writes out/backup, a tool that copies a running server's data. Set `BACKUP_SENT` to the folder where `out/backup send` writes its receipt. If the data needs no backup, set `BACKUP_SENT=none`.

## A month's end
Start the server with no data, as above. In another bash shell, define `say`, which signs in with a role, sends some lines, and prints the replies until they pause. The first reply is always the sign-in's.

    say() {
      { printf '%s\n' "AUTH $1 change-me-$1-token" "${@:2}" >&3
        while IFS= read -rt 1 line <&3; do echo "$line"; done; } 3<>/dev/tcp/127.0.0.1/7000
    }

**1. Report.** Acme starts two workers four hours before October ends, and uses five seats for a week. Someone also reports a test by mistake. Type what follows each `$`.

    $ say reporter \
        'START acme e1 workers web 2026-10-31T20:00:00Z 2' \
        'START acme e2 seats team 2026-10-05T09:00:00Z 5' \
        'STOP acme e3 seats team 2026-10-12T09:00:00Z' \
        'START acme e4 workers test 2026-10-20T00:00:00Z 100'
    OK reporter
    OK recorded
    OK recorded
    OK recorded
    OK recorded

**2. List the suspects.** Two resources have no stop. Staff know that `web` is in use, and that `test` never ran.

    $ say staff 'SUSPECTS 2026-11-01T00:00:00Z'
    OK staff
    OK 2 suspects
    unstopped START acme e4 workers test 2026-10-20T00:00:00Z 100
    unstopped START acme e1 workers web 2026-10-31T20:00:00Z 2

**3. Withdraw the wrong report, and close the month.**

    $ say staff 'WITHDRAW acme e4 never-ran' 'CLOSE 2026-10'
    OK staff
    OK withdrawn
    OK closed

**4. Read the totals,** which are what to bill.

    $ say staff 'TOTALS 2026-10'
    OK staff
    OK 2 closed
    usage acme 2026-10 workers hours=8.0000 seconds=28800
    usage acme 2026-10 seats peak=5

**5. See a late event adjusted.** It turns out that the workers stopped an hour before midnight. October's statement stays as it was, and November's credits two hours.

    $ say reporter 'STOP acme e5 workers web 2026-10-31T23:00:00Z'
    OK reporter
    OK recorded
    $ say staff 'STATEMENT acme 2026-11'
    OK staff
    OK 6 draft
    adjustment acme 2026-10 workers hours=-2.0000 seconds=-7200 was=28800 now=21600
      late STOP acme e5 workers web 2026-10-31T23:00:00Z
      removed web size=2 from=2026-10-31T20:00:00Z until=2026-11-01T00:00:00Z seconds=28800 began=e1 ended=
      added web size=2 from=2026-10-31T20:00:00Z until=2026-10-31T23:00:00Z seconds=21600 began=e1 ended=e5
    usage acme 2026-11 workers hours=0.0000 seconds=0
    usage acme 2026-11 seats peak=0

## The protocol
A request is one line of words, of up to 1,024 bytes. A client may send up to 256 MB of them before it reads a reply, or less if the server is short of memory. The replies come in order. The first line is `AUTH reporter TOKEN` or `AUTH staff TOKEN`, and gets `OK` and the role.

| A reporter sends | The reply |
|-|-|
| `START customer id meter resource time size` | It gets `OK recorded` once it's on disk, or `OK duplicate` if it already was. |
| `RESIZE customer id meter resource time size` | It gets the same replies. |
| `STOP customer id meter resource time` | It gets the same replies. |

| Staff send | The reply |
|-|-|
| `CLOSE month` | It gets `OK closed` once every statement is on disk. Months close in order, after they've ended. |
| `STATEMENT customer month` | It gets `OK n closed`, or `OK n draft` if the month isn't closed, and then n lines. |
| `TOTALS month` | It gets the same, with every customer's quantities and no traces. In a draft, each customer's lines are right for some moment during the request, though it needn't be the same moment for all. |
| `EVENT customer id` | It gets `OK`, the month that was open when the event arrived, and its report. A withdrawn event also has `withdrawn=month by=name reason=reason`, with the month that was open at the withdrawal and the name on that member of staff's token. |
| `WITHDRAW customer id reason` | It gets `OK withdrawn` once that's on disk. A repeat gets `OK duplicate`, and changes nothing. |
| `RETIRE customer` | It gets `OK retired` once that's on disk, or `OK duplicate` if they already were. |
| `SUSPECTS time` | It gets `OK n suspects`, and then n lines, each a kind and a report. |
| `STATUS` | It gets `OK first=month open=month`, and `closing=month` too if a close isn't finished. |

- A customer, an id, a resource or a reason is 1 to 128 ASCII letters, digits and `-_.:/@`. An id is unique within its customer.
- A meter is `workers` or `seats`. A size is how many of them the resource has, from 0 to 1,000,000.
- A time is RFC 3339, in whole seconds. A month is `YYYY-MM`, in UTC.

### Errors
A request that's refused gets `ERR` and a word, and changes nothing. After these, the connection stays open:

| Word | What it means |
|-|-|
| `args` | The command has too many words or too few. |
| `bad` | A name, a meter, a size, a time or a month is malformed or out of range. |
| `denied` | The request is well formed, but it's for the other role. |
| `conflict` | The customer already has a different event with that id, so send this one under a new id. |
| `missing` | No such event or customer was ever recorded, the customer has no statement for that month, or the month is before the first. |
| `early` | The month can't be read because it hasn't begun, or can't be closed because it hasn't ended. |
| `order` | An earlier month has to be closed first. |
| `closing` | There are no drafts while a close is unfinished, and draft totals may also get this if one begins meanwhile. Ask again once it's finished. If it was interrupted, repeat its `CLOSE`. |
| `active` | The customer can't be retired, because they're still in use. |

After these, the server closes the connection, and doesn't run any later lines:

| Word | What it means |
|-|-|
| `auth` | The first line wasn't `AUTH` with a role and one of that role's tokens. |
| `unknown` | The line is blank, or doesn't begin with a command. Commands are in capitals. |
| `long` | The line is over 1,024 bytes. |
| `full` | The server has too many clients, so try again later. |
| `down` | The server couldn't write or read its data, and its log says why. The request may or may not have been saved. This can also cut a long list of suspects short. |

After `ERR down` or a lost connection, send again whatever didn't get its answer. Every request is safe to repeat, and repeating `CLOSE` finishes one that was interrupted.

### Reading a statement
Each meter has an `adjustment` line for every closed month that has turned out differently, and then a `usage` line. Bill their `hours` or `peak`. `seconds` is exact worker-seconds, and `was` and `now` are the adjusted month's whole quantity, in worker-seconds or seats. The indented lines are the trace, which is the evidence for the line above them:

| Line | What it means |
|-|-|
| `span` | A resource ran at one size, from `from` up to `until`. `began` names the events that gave it that size, and `ended` those that ended it, if any did in this month. For workers the spans add up to the quantity. |
| `peak` | This is when the seats first reached their peak. The spans below it are those in use then. |
| `late` | This event came after the previous close, for a resource whose month changed. |
| `withdrawn` | This event counted at the previous close and no longer does, for a resource whose month changed. The line says who withdrew it and why. |
| `removed`, `added` | These are the spans that late events and withdrawals replaced, and their replacements. The difference is the adjustment. |

### Finding and withdrawing bad reports
`SUSPECTS` lists the events to look into before a close, by customer, then time, then id. It lists those dated strictly before its time, and the `misdated` whatever time it's given. It judges them by all of the events that aren't withdrawn, including later ones. It answers during an unfinished close too. Each event gets the first kind that fits:

| Kind | What it means |
|-|-|
| `unstopped` | It's a start or a resize in the last second in which its resource has any event, and that's left running. Its stop is lost, or it's still in use. |
| `restarted` | It's a start of a resource that was running just before that second, and has no stop in it. |
| `stray` | It's a stop or a resize of a resource that wasn't running just before that second, and has no start in it. |
| `misdated` | It's dated more than 24 hours after the server's present time, or before the start of the month that's ten years before the first month. **A wrong date within those bounds isn't caught.** |
| `ambiguous` | It's a resize in a second in which its resource also has both a start and a stop, and after which it's running. The resize's size is billed, though the start may have come after it. |

These are only warnings. A suspect is recorded and billed like any other event, until it's withdrawn.

`WITHDRAW` takes an event back for good. From the open month on, quantities are worked out as if it had never been sent, and earlier months are corrected by adjustments. Its id stays taken, so send a corrected report under a new one. Send a long list of withdrawals without waiting for the replies, and with no other requests among them. That's much faster, and has the same replies and effects.

### Retiring a customer
`RETIRE` takes a customer off the books from the open month on: `TOTALS` leaves them out, and `STATEMENT` gets `ERR missing`. Months that are closed, or have begun to close, stay as they were. `EVENT`, `WITHDRAW` and `SUSPECTS` still answer for them.

A customer is still in use while any resource of theirs is running or is yet to run, or while they have usage or an adjustment left to bill. So for a mistyped name, withdraw its reports first, and if any were billed, close the month that has the credit. For a customer who has left, close their last month first. They also count as in use if one of their events is recorded or withdrawn while `RETIRE` is looking at them, so try again once their reports have stopped.

A new report brings a customer back from the open month on, and so does a withdrawal that leaves something to charge or credit. They get no statements for the months that closed without them.

## What's proved
*Proved* means that the compiler has shown a rule to hold for every possible input. *Tested* means that it held in all the cases that were tried. In short:

- **The arithmetic is proved.** Given when each resource ran, a month's worker-seconds and peak of seats are exact, and no second is lost between two months or billed in both. The statement that's drawn up for a close brings what its customer has been billed for every month to just that, however late the reports came.
- **It's proved that the record stands.** No saved report or withdrawal is ever altered or removed, and a closed month's statements never change.
- **It's proved that each role does only its own job,** so a reporter can't close, withdraw, retire or read.
- **Working out when each resource ran is mostly only tested.** So are the wording of statements and replies, the list of suspects, that a close saves what it drew up, that no charge is lost across a retirement, that a wrong token is refused, and surviving a crash.

The rest of this section and the next two give the details. Events are first turned into *spans*, each a stretch in which a resource ran at one size, and the spans are then measured. A *charge* is a `usage` or an `adjustment` line's quantity. The proofs trust the store, which is the library that saves the data, and don't show that a request finishes.

These are proved of a statement's quantities:
- A statement counts each of its own customer's events once: those that had come, and hadn't been withdrawn, when its month began to close. It allows for every charge on their earlier statements.
- It treats an event as newly withdrawn just if that counted at the previous close and no longer does.
- The same events give the same spans, in whatever order they came. No span comes before a start of its own resource, on its own meter.
- A month's workers are the worker-seconds of the spans that fall in it. No second is lost between two months, or counted in both.
- A month's seats are the most that the spans have in use at one instant. A seat released at the instant another is taken doesn't raise that.
- The next statement to close brings what's billed for every month so far to just what the spans measure, however late the events came. A month's hours add up to that quantity, rounded once. A later month's draft does the same for its own month alone.
- A statement charges a month and meter at most once, for the difference between what had been billed and what's now measured.

These are proved of every change to the stored data, including any that's added later, and are also checked on every write:
- No saved event or withdrawal is altered or removed, and no customer is removed.
- A statement is saved only while its month is being closed, and never removed. Once the month is closed, it isn't reopened and its statements don't change.
- A new event, withdrawal, customer, retirement or return counts from the open month. So once a month has begun to close, its events, withdrawals and customers are fixed.
- A new event's customer is on the books, even if they were retired. Only a saved event can be withdrawn.

These are proved of the commands:
- A report is recorded just when its id is new, and a repeat changes nothing. That's proved of one report, but the server saves them in batches. Of a batch, it's proved that each report is either on record as it was sent or refused as a conflict, and that no other event is saved.
- An event can be withdrawn once, and the name and the reason are saved with it. A repeat changes nothing. Each withdrawal in a list gets the receipt that it would if they came one at a time, and no other is saved.
- A customer is retired just when a *review* of their history finds nothing running and nothing to bill, and they've had no event or withdrawal since. Only a close makes `RETIRE` review them again. They then have no statement from the open month on, and nothing else changes, for them or for anyone.
- A withdrawal brings a retired customer back just if a review without that event finds something to bill. After a list of them, the customer stays retired only if there's nothing to bill at its end, and comes back only if there was after one of them.
- A review reads all of the customer's events that aren't withdrawn, and all their charges before the open month, including an unfinished close's. Nothing is running if every span has ended. There's nothing to bill if every month has been billed what the spans measure, and no worker or seat is in use from the open month on.
- No retirement or withdrawal is saved on an out-of-date review: the open month, and the customer's numbers of events and withdrawals, must still be the same.
- Suspects are looked for among all of a customer's events that had come, going by their saved positions, and hadn't been withdrawn, when the list was asked for.
- A month begins to close only once it's over and those before it are closed, and it isn't refused then (before the year 9999).
- A month's list of customers has everyone with a statement in it, once. A closed statement is read back from what was saved, and isn't worked out again.
- A connection gets a role only if the server library accepted a token from that role's list, and keeps that role and that token's name. A reporter can't withdraw, retire, close or read, staff can't report, and a client that hasn't signed in can't reach the store.

## What's checked as it runs
A statement is saved as pages of text, and then a summary of its charges. A summary is saved only if all of its pages are, and a month is marked closed only if every one of its customers has a summary. A change that fails either check saves nothing.

Given those checks, it's proved that a closed month has a whole statement for every customer whose events count in it, unless they were retired for that month. It's also proved that a customer who isn't retired has a statement from the open month on. Those proofs start from an empty store, and don't look at data that an earlier release saved.

## What's only tested
Each of these is tested, and not proved:

- **That spans follow the other rules in NOTES.md,** including that a started resource has any, their sizes, and where they end. Spans are compared with a slow model of timely delivery, which has two customers, parts of hours, the seconds around each month's end, and events, withdrawals and retirements that come during a close. Another test shows that a resource's spans don't overlap, and that later events leave earlier spans alone.
- **That a statement's text, its traces and `TOTALS` agree with its charges,** and that `STATEMENT` and `TOTALS` answer for just that month's customers. The model checks those too. Which `withdrawn` lines an adjustment has, and their order, are only tested.
- **That a batch of reports treats a repeat as one report does:** it gets `OK duplicate` and not `OK recorded`, and neither a duplicate nor a conflict brings a retired customer back.
- **Which events are suspects, their kinds and their order,** and that the events' positions tell which had come when a list was asked for. Suspects are compared with a slow model, on generated events and on every four events of one resource in three seconds. Other tests show that a resource is `unstopped` just if it would be billed forever, that no date outside the bounds goes unlisted, and that nobody is billed above their real size unless that second has a suspect.
- **That no charge or credit is lost across a retirement.** A review and the change that acts on it are separate steps, and it's only tested that the same numbers of events and withdrawals mean that nothing came between them. It's also only tested that a review measures what later statements would. The model checks each reply to `RETIRE`, who has each month's statements, and that they still add up.
- **That a list of withdrawals brings a customer back for something to bill that a later one in the list takes away.** Finding the first that changes a quantity is compared with measuring the whole history after each, and whole lists are compared with the same withdrawals sent singly.
- **That staff are answered on a busy server.** The store drops snapshots that are held too long, and slow/busy.py makes it do that during each long request. It takes two or three minutes, so the gate doesn't run it.
- **That a close saves what it drew up, under the right customer, and finishes.** It reads and saves in many steps, and the proofs see one at a time.
- The rest is the months' dates, parsing, that a reply says what was done, that a withdrawal's name and reason get from its request to the store, that drafts, closes and reviews use the server's present time, that a wrong token is refused, races, and surviving crashes and power failures.

## Size
**Choose memory for your largest customer.** Nothing is ever deleted, and a customer's whole history has to fit in memory, once for each draft, close, `RETIRE`, `SUSPECTS` or retired customer's `WITHDRAW` that's running. Customers are read one at a time, while reports keep being accepted. These figures are from a four-core machine:

| Job | Time | Memory |
|-|-|-|
| Taking in reports | over 100,000 a second | |
| A close of two million events, half of them one customer's | 5 s | under 500 MB |
| A close of twelve million events | 33 s | |
| A history of three million events in one customer | | 2 GB |
| Draft totals with 7.5 million events in one customer, under heavy reporting | a minute | |
| Three of those at once | three minutes | 11 GB |

`SUSPECTS` takes up to twice as long as draft totals, and also holds the id of every withdrawn event.

## Limits
- If a history doesn't fit in memory, that connection is reset. A close then stays unfinished, with no drafts for anyone, until it's repeated on a server with more memory. Reports are still accepted.
- Very late reports cost a close more memory, and lengthen its statements. 100,000 running resources, 23 months late, took about 950 MB.
- A close's last check holds reports up, for 0.1 s with 20,000 customers and for 3 s with a million.
- A retired customer's whole history is read once for each 10,000 withdrawals in a list, so a very long list takes several times as long for them.
- A correction that leaves a quantity alone is on no statement, so a later credit can cite a span that no statement showed. The amounts still add up.
- A journal that's been cut short, as by a bad copy, can open without its lost reports. The journal is the part of the data folder that has the latest changes.
- Data from earlier releases opens as it is. Once this release has saved to it, an earlier one may refuse it, so keep a backup if you might go back.

## The code
The modules are in src/:

- **A connection** is handled by `talk`. It signs a client in with `access`, reads requests with `protocol`, and gathers those that came together with `batches`. It passes them to `changes`, `closing`, `queries` or `suspect_list`, and `replies` words the receipts and refusals.
- **A statement** is made in four steps. `lifetimes` turns events into spans, `usage` measures those, `billing` makes charges of them, and `statements` writes those out. `suspects` judges one customer's events.
- **The stored tables** are in `state`, and their rules in `state_rules`. `state_basis` finds what a statement is drawn from, `state_marks` finds what stood at an earlier moment, and `state_withdrawals` and `state_retirement` make those two changes. `books` says which months are closed, and `customers` says in which months a customer has a statement. Every read outside a change goes through `snapshots`.
- **A review** finds whether a customer has anything running or left to bill. It's made in `state_review`, and `reviewing` gets one for a change that asks. For a retired customer's list of withdrawals it uses `rehearsal`, with `timelines` and `peaks`.

`stet prove` checks the proofs, and `stet test --scripts` runs the tests. A module's tests are beside it, src/model.tests has the slow model of billing, and src/scenes/ runs the whole server on a simulated machine. test/run.py and slow/busy.py run the real build at size, through test/meter.py.
