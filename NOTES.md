# Notes

## Open questions
None.

## Rules that must always hold
1. Once a month has begun to close, no report, withdrawal, retirement or return changes its statements, its totals or who has a statement in it. A closed statement never changes.
2. A month is closed only once every customer's whole statement is saved.
3. A customer's statements and adjustments add up to what timely delivery of just the events that aren't withdrawn would have produced, in whatever order reports, withdrawals, retirements and closes came.
4. An event that's sent twice counts once.
5. An event, a withdrawal or a retirement that was acknowledged survives a crash. Events and withdrawals are never altered or removed, so a withdrawn event stays on record as it was reported.
6. Every second of a resource's life is billed in just one month.
7. The peak is the most seats in use at one instant. A seat released at the instant another is taken doesn't raise it.
8. Only billing staff close months, withdraw events, retire customers, and read statements and suspects.
9. Retiring a customer changes nothing for any other customer.
10. No report is refused or lost because of what staff ask.

## Other rules
### Lifetimes
- A resource is known by its customer, its meter and its name. It's billed from a start until its stop comes, and may then start again. One of size 0 is still running.
- Only a start makes a resource run. A resize or a stop of one that isn't running is kept, and takes effect if an earlier start turns up.
- A start of a resource that's already running sets its size.
- Within one second, a resource's starts and stops are paired off. If they're equal in number, it keeps running or stays stopped.
- Within one second, a resize's size outranks a start's, and of two resizes or two starts the smaller counts.
- An event that's sent again under a new id is another event.
- An event takes effect at its own time, however late it comes and however far in the future it's dated.
- A leap second counts as the second after it, which is the next month's first.

### Months and statements
- Usage before the first month isn't billed, and a resource that started earlier counts from that month's first second.
- Only the open month's statement has adjustments, even if that month has ended and later ones have drafts.
- A month closes for every customer together. At most 20,000 are expected, so the close's last check may hold up reports while it looks at each.
- A close that loses its connection may still take effect, even after a later request has been given a draft.
- A draft counts up to the server's present time.
- A customer has a statement for every month from the one that was open when their first event arrived, except while they're retired. That's so even if it's all zeros, or all of their events are withdrawn.
- Workers are metered to the second. A month's hours are rounded half up to four places, and an adjustment's are the difference of two such totals.
- Each month's adjustment lists all of a changed resource's late and newly withdrawn events up to that month's end, so an event may be listed under several months. The late ones are in order of id, and the withdrawn ones in order of arrival.
- Events that an earlier release saved without their order of arrival go by the month that was open, and then by id. Within that month they come before any that have an order.

### Withdrawals and suspects
- An event that arrives and is withdrawn while one month is open appears in no statement.
- `by=` gives the name that the token had at the withdrawal, just as it's written there. It may have spaces, or letters outside ASCII.
- A list of suspects shows one moment, however long it takes to send and whichever months are closed. `misdated` goes by the server's time at that moment.

### Retirement
- A customer is in use while a resource of any size runs at the server's present time or will run later, even if its stop has been reported. They're also in use while they have something to bill, which is any usage or adjustment in the open month or a later one, even adjustments that cancel out.
- A customer can be retired during an unfinished close. They keep that month's statement, and what it charges counts as billed.
- A withdrawal brings a retired customer back just if it leaves something to bill, so not if it only leaves a resource of size 0 running.
- A customer who has come back stays until staff retire them again, even if what brought them back is withdrawn. Usage that turns up for a month that they missed is an adjustment.

### Connections
- Any reporter may report for any customer, and any member of staff may read any statement.
- A read that the store gives up on is tried ten times before it gets `ERR down`, which takes most of a minute.
- A connection that's silent for ten minutes is closed, and so is one that takes over 30 seconds to send a line.
- A client is cut off if its replies have backed up and it reads none: a reporter after ten minutes, and staff after one.
