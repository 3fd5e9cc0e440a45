# Monthly Usage Meter
A TCP server that turns start, resize and stop reports into monthly statements: worker-hours, and the most seats in use at once. Reports may come twice, late or out of order. A closed statement never changes, and later evidence appears as an adjustment in the open month. Staff can list the reports that look wrong, withdraw them, and retire customers who are no longer in use.

## Running it
    stet build
    export REPORTER_TOKENS=fleet:change-me-reporter-token STAFF_TOKENS=ann:change-me-staff-token
    tmp/main --listen 127.0.0.1:7000 --first-month 2026-10 --data data

Each variable holds `name:token` pairs, separated by commas. `--first-month` is the first month to bill, and has to be the same at every start. There's no TLS, so keep the server on a private network or behind a proxy that adds it.

In another bash shell, this reports two workers, closes October, and then reports their stop late:

    # say ROLE LINE... signs in, sends the lines, and prints replies until they pause.
    say() {
      { printf '%s\n' "AUTH $1 change-me-$1-token" "${@:2}" >&3
        while IFS= read -rt 1 line <&3; do echo "$line"; done; } 3<>/dev/tcp/127.0.0.1/7000
    }
    say reporter 'START acme e1 workers web 2026-10-31T20:00:00Z 2'
    say staff 'CLOSE 2026-10'
    say reporter 'STOP acme e2 workers web 2026-10-31T23:00:00Z'
    say staff 'STATEMENT acme 2026-11'

October was billed eight hours, so November's statement credits two:

    OK 6 draft
    adjustment acme 2026-10 workers hours=-2.0000 seconds=-7200 was=28800 now=21600
      late STOP acme e2 workers web 2026-10-31T23:00:00Z
      removed web size=2 from=2026-10-31T20:00:00Z until=2026-11-01T00:00:00Z seconds=28800 began=e1 ended=
      added web size=2 from=2026-10-31T20:00:00Z until=2026-10-31T23:00:00Z seconds=21600 began=e1 ended=e2
    usage acme 2026-11 workers hours=0.0000 seconds=0
    usage acme 2026-11 seats peak=0

## The protocol
A request is one line of words, of up to 1,024 bytes. A client may send up to 256 MB of them before it reads a reply, or less if the server is short of memory. The replies come in order. The first line is `AUTH reporter TOKEN` or `AUTH staff TOKEN`, and gets `OK` and the role.

| A reporter sends | The reply |
|-|-|
| `START customer id meter resource time size` | `OK recorded`, once it's on disk. `OK duplicate` if it was already. `ERR conflict` if the customer has a different event with that id |
| `RESIZE customer id meter resource time size` | The same |
| `STOP customer id meter resource time` | The same |

| Staff send | The reply |
|-|-|
| `CLOSE month` | `OK closed`, once every statement is on disk. Months close in order, after they've ended |
| `STATEMENT customer month` | `OK n closed` or `OK n draft`, and n lines |
| `TOTALS month` | The same, with every customer's quantities and no traces. In a draft, each customer's lines are right for some moment during the request, though it needn't be the same moment for all. A draft may get `ERR closing` if a close begins meanwhile |
| `EVENT customer id` | `OK`, the month that was open when the event arrived, and its report. If it's withdrawn, then also `withdrawn=month by=name reason=reason`, with the month that was open at the withdrawal and the name on that member of staff's token |
| `WITHDRAW customer id reason` | `OK withdrawn`, once that's on disk. `OK duplicate` if it was already, and nothing changes. `ERR missing` if there's no such event |
| `RETIRE customer` | `OK retired`, once that's on disk. `OK duplicate` if they were already. `ERR missing` if no event of theirs was ever recorded. `ERR active` if they're still in use |
| `SUSPECTS time` | `OK n suspects`, and n lines, each a kind and a report |
| `STATUS` | `OK first=month open=month`, and `closing=month` if a close isn't finished |

- A customer, an id, a resource or a reason is 1 to 128 ASCII letters, digits and `-_.:/@`. An id is unique within its customer.
- A meter is `workers` or `seats`. A size is how many of them the resource has, from 0 to 1,000,000.
- A time is RFC 3339, in whole seconds. A month is `YYYY-MM`, in UTC.

A request that's refused gets `ERR` and a word, and changes nothing. src/rejection.stet explains most of the words. The rest close the connection: `auth`, `long` (the line), `full` (too many clients) and `down` (the store failed), as does `unknown`. A request that gets `ERR down` may or may not have been saved, so send it again, and after that or a lost connection, whatever wasn't answered. If the store fails during a long list of suspects, `ERR down` cuts that short. Every request is safe to repeat, and repeating `CLOSE` finishes one that was interrupted.

### Reading a statement
Each meter has an `adjustment` line for every closed month that has turned out differently, and then a `usage` line. Bill their `hours` or `peak`. `seconds` is exact worker-seconds, and `was` and `now` are the adjusted month's whole quantity, in worker-seconds or seats. The indented lines are the trace:

| Line | Meaning |
|-|-|
| `span` | A resource ran at one size, from `from` up to `until`. `began` names the events that gave it that size, and `ended` those that ended it, if any did in this month. For workers the spans add up to the quantity |
| `peak` | When the seats first reached their peak. The spans below it are those in use then |
| `late` | An event that came after the previous close, for a resource whose month changed |
| `withdrawn` | An event that counted at the previous close and no longer does, for a resource whose month changed, with who withdrew it and why |
| `removed`, `added` | The spans that late events and withdrawals replaced, and their replacements. The difference is the adjustment |

### Finding and withdrawing bad reports
`SUSPECTS` lists the events to look into before a close, by customer, then time, then id. It lists those dated strictly before its time, and the `misdated` whatever time it's given. It judges them by all of the events that aren't withdrawn, including later ones. It answers during an unfinished close too. Each event gets the first kind that fits:

| Kind | Meaning |
|-|-|
| `unstopped` | A start or a resize in the last second in which its resource has any event, if that's left running. Its stop is lost, or it's still in use |
| `restarted` | A start of a resource that was running just before that second, and has no stop in it |
| `stray` | A stop or a resize of a resource that wasn't running just before that second, and has no start in it |
| `misdated` | An event dated more than 24 hours after the server's present time, or before the start of the month that's ten years before the first month. **A wrong date within those bounds isn't caught** |
| `ambiguous` | A resize in a second in which its resource also has both a start and a stop, and after which it's running. The resize's size is billed, though the start may have come after it |

These are only warnings. A suspect is recorded and billed like any other event, until it's withdrawn.

`WITHDRAW` takes an event back for good. From the open month on, quantities are worked out as if it had never been sent, and earlier months are corrected by adjustments. Its id stays taken, so send a corrected report under a new one. Send a long list of withdrawals without waiting for the replies, and with no other requests among them. That's much faster, and has the same replies and effects.

### Retiring a customer
`RETIRE` takes a customer off the books from the open month on: `TOTALS` leaves them out, and `STATEMENT` gets `ERR missing`. Months that are closed, or have begun to close, stay as they were. `EVENT`, `WITHDRAW` and `SUSPECTS` still answer for them.

A customer is still in use while any resource of theirs is running or is yet to run, or while they have usage or an adjustment left to bill. So for a mistyped name, withdraw its reports first, and if any were billed, close the month that has the credit. For a customer who has left, close their last month first. They also count as in use if one of their events is recorded or withdrawn while `RETIRE` is looking at them, so try again once their reports have stopped.

A new report brings a customer back from the open month on, and so does a withdrawal that leaves something to charge or credit. They get no statements for the months that closed without them.

Data from earlier releases opens as it is. Once this release has saved to it, an earlier one may refuse it, so keep a backup if you might go back.

## What's proved
Events are first turned into *spans*, each a stretch in which a resource ran at one size, and the spans are then measured. A *charge* is a `usage` or an `adjustment` line's quantity. The measuring and the charging are proved, but **that the spans are right is mostly only tested,** and so is the text of every reply. The proofs also trust the store, and don't show that a request finishes.

Of a statement's quantities:
- A statement counts each of its own customer's events once: those that had come, and hadn't been withdrawn, when its month began to close. It allows for every charge on their earlier statements.
- It treats an event as newly withdrawn just if that counted at the previous close and no longer does.
- The same events give the same spans, in whatever order they came. No span comes before a start of its own resource, on its own meter.
- A month's workers are the worker-seconds of the spans that fall in it. No second is lost between two months, or counted in both.
- A month's seats are the most that the spans have in use at one instant. A seat released at the instant another is taken doesn't raise that.
- The next statement to close brings what's billed for every month so far to just what the spans measure, however late the events came. A month's hours add up to that quantity, rounded once. A later month's draft does the same for its own month alone.
- A statement charges a month and meter at most once, for the difference between what had been billed and what's now measured.

Of every change to the stored data, including any that's added later. These are also checked on every write:
- No saved event or withdrawal is altered or removed, and no customer is removed.
- A statement is saved only while its month is being closed, and never removed. Once the month is closed, it isn't reopened and its statements don't change.
- A new event, withdrawal, customer, retirement or return counts from the open month. So once a month has begun to close, its events, withdrawals and customers are fixed.
- A new event's customer is on the books, even if they were retired. Only a saved event can be withdrawn.

Of the commands:
- A report is recorded just when its id is new, and a repeat changes nothing. That's proved of one report, but the server saves them in batches. Of a batch, it's proved that each report is either on record as it was sent or refused as a conflict, and that no other event is saved.
- An event can be withdrawn once, and the name and the reason are saved with it. A repeat changes nothing. Each withdrawal in a list gets the receipt that it would if they came one at a time, and no other is saved.
- A customer is retired just when a *review* of their history finds nothing running and nothing to bill, and they've had no event or withdrawal since. Only a close makes `RETIRE` review them again. They then have no statement from the open month on, and nothing else changes, for them or for anyone.
- A withdrawal brings a retired customer back just if a review without that event finds something to bill. After a list of them, the customer stays retired only if there's nothing to bill at its end, and comes back only if there was after one of them.
- A review reads all of the customer's events that aren't withdrawn, and all their charges before the open month, including an unfinished close's. Nothing is running if every span has ended. There's nothing to bill if every month has been billed what the spans measure, and no worker or seat is in use from the open month on.
- No retirement or withdrawal is saved on an out-of-date review: the open month, and the customer's numbers of events and withdrawals, must still be the same.
- Suspects are looked for among all of a customer's events that had come, going by their saved positions, and hadn't been withdrawn, when the list was asked for.
- A month begins to close only once it's over and those before it are closed, and it isn't refused then (before the year 9999).
- A month's list of customers has everyone with a statement in it, once. A closed statement is read back from what was saved, and isn't worked out again.
- A connection gets a role only if the server library accepted a token from that role's list, and keeps that role and that token's name. A reporter can't withdraw, retire, close or read, staff can't report, and a client that hasn't signed in can't reach the store.

## What's checked as it runs
A statement is saved as pages of text, and then a summary of its charges. A summary is saved only if all of its pages are, and a month is marked closed only if every one of its customers has a summary. A change that fails either check saves nothing.

Given those checks, it's proved that a closed month has a whole statement for every customer whose events count in it, unless they were retired for that month. It's also proved that a customer who isn't retired has a statement from the open month on. Those proofs start from an empty store, and don't look at data that an earlier release saved.

## What's only tested
- **That spans follow the other rules in NOTES.md,** including that a started resource has any, their sizes, and where they end. Spans are compared with a slow model of timely delivery, which has two customers, parts of hours, the seconds around each month's end, and events, withdrawals and retirements that come during a close. Another test shows that a resource's spans don't overlap, and that later events leave earlier spans alone.
- **That a statement's text, its traces and `TOTALS` agree with its charges,** and that `STATEMENT` and `TOTALS` answer for just that month's customers. The model checks those too. Which `withdrawn` lines an adjustment has, and their order, are only tested.
- **That a batch of reports treats a repeat as one report does:** it gets `OK duplicate` and not `OK recorded`, and neither a duplicate nor a conflict brings a retired customer back.
- **Which events are suspects, their kinds and their order,** and that the events' positions tell which had come when a list was asked for. Suspects are compared with a slow model, on generated events and on every four events of one resource in three seconds. Other tests show that a resource is `unstopped` just if it would be billed forever, that no date outside the bounds goes unlisted, and that nobody is billed above their real size unless that second has a suspect.
- **That no charge or credit is lost across a retirement.** A review and the change that acts on it are separate steps, and it's only tested that the same numbers of events and withdrawals mean that nothing came between them. It's also only tested that a review measures what later statements would. The model checks each reply to `RETIRE`, who has each month's statements, and that they still add up.
- **That a list of withdrawals brings a customer back for something to bill that a later one in the list takes away.** Finding the first that changes a quantity is compared with measuring the whole history after each, and whole lists are compared with the same withdrawals sent singly.
- **That staff are answered on a busy server.** The store drops snapshots that are held too long, and slow/busy.py makes it do that during each long request. It takes three minutes, so the gate doesn't run it.
- **That a close saves what it drew up, under the right customer, and finishes.** It reads and saves in many steps, and the proofs see one at a time.
- The months' dates, parsing, that a reply says what was done, that a withdrawal's name and reason get from its request to the store, that drafts, closes and reviews use the server's present time, that a wrong token is refused, races, and surviving crashes and power failures.

## Size
A draft or a close reads each customer's whole history, one customer in memory at a time, while reports keep being accepted. On a four-core machine, test/run.py took in two million events at over 100,000 a second, and closed a month in 5 s and under 500 MB, with half of the events in one customer. Twelve million closed in 33 s. With 7.5 million events over 30 months in one customer, and 20,000 reports a second coming for others, draft totals took about a minute, and three at once took three minutes and 11 GB. The close's last check holds reports up for 0.1 s with 20,000 customers, and for 3 s with a million.

`SUSPECTS` also reads one customer at a time while reports keep being accepted, and takes up to twice as long as a draft of the totals. It holds the id of every withdrawn event, but its reply is sent as it's made: three million suspects among 20,000 customers, 460 MB of lines, took 8 s and 60 MB.

`RETIRE` reads the customer's whole history too, and so does a `WITHDRAW` for a retired customer, once for each 10,000 in a list. Reports keep being accepted meanwhile. With three million events in one customer, either took 3 to 6 s and under 1 GB, and a report waited 0.15 s at most. One connection retired 20,000 small customers in 12 s. Withdrawing all of a customer's 8,000 events took 0.1 s, retired or not. For 200,000 it took 2 s, or 13 s if they were retired.

Nothing is ever deleted, so the largest customer's history has to fit in memory, once for each draft, close, review or `SUSPECTS` that's running. Three million events in one customer took 2 GB. If it doesn't fit, that connection is reset. A close then stays unfinished, with no drafts for anyone, until it's repeated on a server with more memory. Reports are still accepted.

## The code
In src/, **lifetimes** turns events into spans, **usage** measures those, **billing** makes charges of them, and **statements** writes those out. **suspects** judges one customer's events, and **suspect_list** sends everyone's. **state** has the stored tables, with their rules in **state_rules**, what a statement is drawn from in **state_basis**, what stood at an earlier moment in **state_marks**, withdrawals in **state_withdrawals**, and who can be retired in **state_retirement**. That uses **rehearsal** to try out a list of withdrawals, with **peaks** for the seats. Every read outside a change goes through **snapshots**. **customers** says in which months a customer has a statement. **books** says which months are closed, and **closing** closes one. **talk** handles a connection, with **access**, **protocol** and **queries**.
