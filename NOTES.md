# Notes

## Open questions
None.

## Rules that must always hold
1. A closed statement never changes, and nor do a closed month's totals or who has a statement in it.
2. A customer's statements and adjustments add up to what timely delivery of just the events that aren't withdrawn would have produced, in whatever order reports, withdrawals and closes came.
3. An event that's sent twice counts once.
4. An event that was acknowledged is never lost or altered.
5. The peak is the most seats in use at one instant. A seat released at the instant another is taken doesn't raise it.
6. Every second of a resource's life is billed in just one month.
7. Only billing staff close months, withdraw events, retire customers, and read statements and suspects.
8. A month is closed only once every customer's whole statement is saved.
9. An acknowledged withdrawal is never lost, altered or undone, and its event stays on record as it was reported.
10. No withdrawal, retirement or return changes the statements or totals of a month that has begun to close.
11. Retiring a customer changes nothing for any other customer.
12. An acknowledged retirement survives a crash, and no charge or credit is lost across one.
13. No report is refused or lost because of what staff ask.

## Other rules
### Settled by the owner
- Workers are metered to the second, so no part of an hour is rounded up.
- Months are UTC's, for every customer.
- A resource is billed until its stop comes.
- Senders keep an event's id. Under a new id it's another event.
- A month closes for everyone together, and there's no limit on how late an event may be.
- A late event is listed under each month that it adjusts.
- At most 20,000 customers are expected, so the close's last check may hold up reports while it looks at each.
- Events that an earlier release saved without their order of arrival go by the month that was open, and then by id. Within that month they come before any that have an order.
- A customer with something left to bill is still in use. So one who has left can be retired only once their last month has begun to close.
- A withdrawal brings a retired customer back just if it leaves something to charge or credit.

### Withdrawals and suspects
- A withdrawal counts from the month that's open when it arrives. An event that arrives and is withdrawn while one month is open appears in no statement.
- A withdrawn event keeps its id, and its customer keeps getting statements until they're retired, even if they're all zeros.
- `by=` gives the name that the token had at the withdrawal, just as it's written there. It may have spaces, or letters outside ASCII.
- Suspects are judged on every event that's received and not withdrawn, whatever its date and whichever months are closed. A resource of size 0 is still running.
- A list of suspects shows one moment, however long it takes to send. `misdated` goes by the server's time at that moment.

### Retirement
- A customer is in use while a resource of any size runs at the server's present time or will run later, even if its stop has been reported. They're also in use while the open month or a later one has usage or an adjustment for them, even adjustments that cancel out.
- A retirement counts from the month that's open when it arrives, and so does a return. Earlier statements can still be read, and stay in their months' totals.
- A month that began to close while a customer was retired never has a statement for them. Usage that turns up for it is an adjustment.
- A customer can be retired during an unfinished close. They keep that month's statement, and what it charges counts as billed.
- A customer who has come back stays until staff retire them again, even if what brought them back is withdrawn.
- A withdrawal that only leaves a resource of size 0 running has nothing to bill, so its customer stays retired.

### Lifetimes, statements and connections
- A resource is known by its customer, its meter and its name, and may start again after it has stopped.
- Only a start makes a resource run. A resize or a stop of one that isn't running is kept, and takes effect if an earlier start turns up.
- A start of a resource that's already running sets its size.
- Within one second, a resource's starts and stops are paired off. If they're equal in number, it keeps running or stays stopped.
- Within one second, a resize's size outranks a start's, and of two resizes or two starts the smaller counts.
- Usage before the first month isn't billed, and a resource that started earlier counts from that month's first second.
- A leap second counts as the second after it, which is the next month's first.
- An event dated in the future is accepted, and takes effect at its time.
- The open month is the first that hasn't begun to close, even if it has ended. Only its statement has adjustments.
- A draft counts up to the server's present time. There are no drafts while a close is unfinished.
- A close that loses its connection may still take effect, even after a later request has been given a draft.
- A customer has a statement for every month from the one that was open when their first event arrived, even if it's all zeros, except while they're retired.
- An adjustment lists all of a changed resource's late and newly withdrawn events up to that month's end. The late ones are in order of id, and the withdrawn ones in order of arrival.
- Late events and withdrawals that leave a month's quantity as it was make no adjustment.
- A month's hours are rounded half up to four places, and an adjustment's are the difference of two such totals.
- Any reporter may report for any customer, and any member of staff may read any statement.
- A read that the store gives up on is tried ten times before it gets `ERR down`, which takes most of a minute.
- A connection that's silent for ten minutes is closed, and so is one that takes over 30 seconds to send a line.
- A client is cut off if its replies have backed up and it reads none: a reporter after ten minutes, and staff after one.
