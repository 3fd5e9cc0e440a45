# Reviews

## 2027-01-07, of 1811bf4
One bug, of speed. No wrong quantity, and no changed statement.

### Bug: withdrawing a retired customer's events takes minutes where seconds would do
A sender that used a mistyped name for its stops leaves a customer with nothing but strays. Staff retire the name, and then withdraw the strays, which `SUSPECTS` would otherwise list for good.

**Input.** With `--first-month 2026-10`, report these for each `n` from 0 to 19,999, where `time` is `n` minutes into October:

    STOP kept e{n} workers job{n} {time}
    STOP gone e{n} workers job{n} {time}

`RETIRE gone` gets `OK retired`. Then, on one connection, send `WITHDRAW kept e{n} typo` for each `n`, and `WITHDRAW gone e{n} typo` for each `n`.

**The right answer.** Both lists take seconds. The histories are the same, neither has anything to bill, and the ticket says that `WITHDRAW` answers for a retired customer as before.

**What it did.** The replies were right, but `kept` took 8 s and `gone` took 926 s. An earlier run took 18 s for `kept`, and was stopped after nine minutes of `gone`. Each withdrawal is slower the longer the history is: for a retired customer with 100,000 events, 300 took 29 s. README.md gives the cost of one such withdrawal, but not of a list. Staff who withdraw first and retire afterwards don't meet it.

### For the owner to decide
These are gaps that README.md, NOTES.md or an earlier closing note names. Each was tried.
1. **Should `RETIRE` give up, or refuse, while a customer's reports keep coming?** A customer had 100,000 events, all billed, and a sender went on sending about 18 stray resizes a second for them. `RETIRE` got no reply for 90 s, until the sender stopped. At two a second it took 0.1 s.
2. **Is it acceptable that a slowly read list of suspects is cut short?** 300,000 suspects were read at under 1 MB a second while a million reports came in. After a minute the list ended with `ERR down`, though the disk was sound. With no reports coming, the same reader got all of it. A client has to look for that line inside the list.
3. **Should a retired customer come back when a withdrawal leaves a resource of size 0 running?** Report a start of size 0 and its stop, retire the customer, and withdraw the stop. They stay retired, though `RETIRE` refuses a customer in that state. No money is lost.
4. **Should the server start on a journal that has been cut short?** After 200 acknowledged reports and a kill, the journal was cut in half by hand, as a bad copy might leave it. The server started with 73 of them, and logged only that it had removed 24 bytes. That's the store's own recovery. In another folder, a table file and a journal were each cut or removed, and it refused to start.

### What else was tried
- **A separate model,** against the built server: 60 runs of 2,000 random reports, withdrawals, retirements and kills, for 40 customers over eight closes. Every reply, who had each statement, the quantities, the hours and the traces' sums agreed, and no closed statement changed.
- **Races and crashes:** two closes, two retirers, two withdrawers and a reporter at once, with 20,000 customers and 16 kills or shutdowns, three of them inside a close. The bills added up.
- **Input:** the first and last years, offsets, leap seconds, fractions, odd sizes, the longest names and lines, CRLF, a line cut off by a disconnect, lines split across packets for 40 s, strangers and wrong roles.
- **Storage:** writes that fail, a second server on the same folder, a linked folder, another `--first-month`, and a close begun by the release before withdrawals and finished by this one, with retirements between.
- **Size:** 60 million events among 20,000 customers closed in 115 s and under 400 MB, and draft totals took about a minute, also while reports came in. Three million events in one customer were fine too. 500,000 running resources reported 23 months late closed in 32 s, but took 4.9 GB, which is more than README.md's figures would suggest.

## 2027-01-07, of 79e03b2
A second review, of what the first left out. One minor bug. No wrong quantity, no lost event and no changed statement.

### Bug: draft totals can get `ERR down` on a sound disk while reports stream in
It takes a very large customer and heavy reporting. Nothing is lost, and a lone request worked when it was sent again.

**Input.** With `--first-month 2024-01`, for each of the 30 months from 2024-01, report these for each `n` from 0 to 124,999, and then close the month. Each id is a random UUID, `k` counts the months, and `time` is 19 × `n` seconds into the month:

    START big {id} workers job-{k}-{n} {time} 2
    STOP big {id} workers job-{k}-{n} {time + 10 minutes}

Report `START small e1 workers w 2026-07-01T00:00:00Z 1`, and stop and start the server. Then have one reporter send 20,000 of these a second, in batches of 1,000, with `j` going round from 0 to 49:

    START o{j} {id} workers w 2026-07-01T00:00:00Z 1

Meanwhile, send `TOTALS 2026-07` three times, each after the reply to the one before.

**The right answer.** `OK n draft` and its lines, each time. README.md says that a draft is made while reports keep being accepted, and that `ERR down` means that the store failed. The disk had room, the server used under 4 GB of 24, and every report got `OK recorded`. The only read that README.md says may be cut short is a list of suspects.

**What it did.** In three runs of three, each on a new copy of that folder, the second request got `ERR down` after 30 to 33 s and lost its connection. The first and third were answered. When three staff asked at once, all three got `ERR down` after nearly two minutes, in two runs of two. The log said "the store failed: saved rows weren't read in time".

It depends on timing, since ten requests in a row were answered in a run that began with slower reports and had no restart. It wasn't seen at 5,000 reports a second or fewer, or with three million events in one month for `big`. `STATEMENT`, `RETIRE` and `CLOSE` were answered in the few tries made under the same load.

### For the owner to decide
These follow rules or gaps that README.md or NOTES.md names. Each was tried.
1. **Should `SUSPECTS` list a report with an implausible date?** Two workers that ran for an hour on 2026-10-01, with the stop's year mistyped as 2062, were billed 1,488 hours for October and as much for December. A start dated 1970, as from a clock that wasn't set, was billed back to the first month. Neither is a suspect, so staff get no warning before a close.
2. **Should a resize outrank a restart in the same second?** A resource of size 2 had a resize to 50, a stop and a start of size 2, sent in that order and dated in one second. It was billed at 50 until it stopped a day later: 1,202 hours, where that order gives 50. No suspect is listed.
3. **Should a correction that leaves the quantity alone appear on a statement?** October billed an hour of `web`. In November its events were withdrawn and an hour of `db` was reported for October, and November's statement showed neither. When the start of `db` was withdrawn too, December's credit was traced to a `removed db` span that no statement had ever shown. The amounts add up, but the statements alone can't be reconciled.
4. **Should `CLOSE` begin on a server that hasn't the memory to finish it?** With a million events in one customer and `STET_MEMORY=600M`, the connection was reset and the close stayed unfinished, so drafts got `ERR closing`. It closed at 700M. Reports were accepted throughout. Every close reads the whole history, so a server that's large enough today won't stay so: at 250,000 events a month, one customer needed about 125 MB more each month, and 3.8 GB after 30.
5. **Should an adjustment repeat the late events of all earlier months?** One resource, resized once a minute and reported 24 months late, made 13 million `late` lines from a million events. The statement was 905 MB, and its close took 11 s and 2.5 GB. Six months made 84 MB.

### What else was tried
- **Crowds:** 5,000 reporters at once, 2,000 sending 1,000 reports each, and 2,000 staff reading, withdrawing and retiring at once. Every request was answered.
- **Short memory:** limits from 200 MB to 1 GB, with reports arriving during drafts, suspects and closes that didn't fit. The server stayed up, and no report was refused.
- **Streams:** bad reports among good ones, backlogs of three million requests, and a blank, unknown or long line amid 600,000 reports. Also a client that closes its sending side before a close, and an 88 MB statement read over 100 s with half a request waiting.
- **Storage:** with the folder removed, moved or replaced while in use, writes got `ERR down`, at once or within about a second. Of 80 flipped bits in the journal, the tables and the small files, each was harmless, stopped the start or gave `ERR down`. None gave a wrong answer.
- **Going back:** both earlier releases either read this one's data correctly or refused it, and this release then opened it unharmed.
- **Settings:** empty, malformed and shared tokens were refused at the start.
