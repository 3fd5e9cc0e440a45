# Notes

## Open questions
- **Is a part of an hour charged as a whole one?** The spec says "by the hour". Workers are metered to the second, and a statement gives exact worker-seconds beside the hours, so nothing is rounded up.
- **Whose midnight ends a month?** It's UTC's, for every customer.
- **What if a start's stop never comes?** The resource runs, and is billed, until a stop is reported. That may come at any time, and the excess is then credited.
- **Can a wrong report be withdrawn?** The spec has no such event, so it can't be. It can only be answered by more events.

## Rules that must always hold
1. A closed statement never changes.
2. A customer's statements and adjustments add up to what timely delivery would have produced, whatever order the events came in.
3. An event that's sent twice counts once.
4. An event that was acknowledged is never lost or altered.
5. The peak is the most seats in use at one instant. A seat released at the instant another is taken doesn't raise it.
6. Every second of a resource's life is billed in just one month.
7. Only billing staff close months and read statements.
