# Notes

## Open questions
- **Is a part of an hour charged as a whole one?** The spec says "by the hour". Workers are metered to the second, and a statement gives exact worker-seconds beside the hours, so nothing is rounded up.
- **Whose midnight ends a month?** It's UTC's, for every customer.
- **What if a start's stop never comes?** The resource runs, and is billed, until a stop is reported. That may come at any time, and the excess is then credited.
- **Can a wrong report be withdrawn?** The spec has no such event, so it can't be. It can only be answered by more events.
- **Does an event that's sent twice keep its id?** It's assumed to. Under a new id it's another event, which matters if its resource both starts and stops in that second: two starts outweigh the stop, and the resource is billed until another stop comes. The alternative is to count identical reports once whatever their ids, which would misread a real start, stop and start.
- **Should one customer be able to hold up a close?** A month closes for everyone or for nobody, so it waits for a customer whose history doesn't fit in memory. The alternatives are to close each customer separately, or to limit how far back a late event may reach, so that old events can be dropped.

## Rules that must always hold
1. A closed statement never changes, and nor do a closed month's totals or who has a statement in it.
2. A customer's statements and adjustments add up to what timely delivery would have produced, whatever order the events came in.
3. An event that's sent twice counts once.
4. An event that was acknowledged is never lost or altered.
5. The peak is the most seats in use at one instant. A seat released at the instant another is taken doesn't raise it.
6. Every second of a resource's life is billed in just one month.
7. Only billing staff close months and read statements.
8. A month is closed only once every customer's whole statement is saved.

## Other rules
- A resource is known by its customer, its meter and its name, and may start again after it has stopped.
- Only a start makes a resource run. A resize or a stop of one that isn't running is kept, and takes effect if an earlier start turns up.
- A start of a resource that's already running sets its size.
- Within one second, a resource's starts and stops are paired off. If they're equal in number, it keeps running or stays stopped.
- Within one second, a resize's size outranks a start's, and of two resizes or two starts the smaller counts.
- Usage before the first month isn't billed, and a resource that started earlier counts from that month's first second.
- A leap second counts as the second after it, which is the next month's first.
- An event dated in the future is accepted, and takes effect at its time.
- The open month is the first that hasn't begun to close, even if it has ended. Only its statement has adjustments.
- A draft counts up to the server's present time. There are no drafts while a close is unfinished.
- A close that loses its connection may still take effect, even after a later request has been given a draft.
- A customer has a statement for every month from the one that was open when their first event arrived, even if it's all zeros.
- An adjustment lists all of a changed resource's late events up to that month's end, so one event may be listed under several months.
- Late events that leave a month's quantity as it was make no adjustment.
- A month's hours are rounded half up to four places, and an adjustment's are the difference of two such totals.
- Any reporter may report for any customer, and any member of staff may read any statement.
- A connection that's silent for ten minutes is closed, and so is one that takes over 30 seconds to send a line.
- A client is cut off if its replies have backed up and it reads none: a reporter after ten minutes, and staff after one.
