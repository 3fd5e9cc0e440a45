# Reviews

## 2027-01-07, of 1811bf4
One bug, of speed. No wrong quantity, and no changed statement.

### Bug: withdrawing a retired customer's events takes minutes where seconds would do
A sender that used a mistyped name for its stops leaves a customer with nothing but strays. Staff retire the name, and then withdraw the strays, which `SUSPECTS` would otherwise list for good.

**Input.** With `--first-month 2026-10`, report these for each `n` from 0 to 19,999, where `time` is `n` minutes into October:

    STOP kept e{n} workers job{n} {time}
    STOP gone e{n} workers job{n} {time}

`RETIRE gone` gets `OK retired`. Then, on one connection, send `WITHDRAW kept e{n} typo` for each `n`, and `WITHDRAW gone e{n} typo` for each `n`.

**The right answer.** Both lists take seconds. The histories are the same, neither has anything to bill, and the ticket says that `WITHDRAW` answers for a retired customer as before.

**What it did.** The replies were right, but `kept` took 8 s and `gone` took 926 s. An earlier run took 18 s for `kept`, and was stopped after nine minutes of `gone`. Each withdrawal is slower the longer the history is: for a retired customer with 100,000 events, 300 took 29 s. README.md gives the cost of one such withdrawal, but not of a list. Staff who withdraw first and retire afterwards don't meet it.

### For the owner to decide
These are gaps that README.md, NOTES.md or an earlier closing note names. Each was tried.
1. **Should `RETIRE` give up, or refuse, while a customer's reports keep coming?** A customer had 100,000 events, all billed, and a sender went on sending about 18 stray resizes a second for them. `RETIRE` got no reply for 90 s, until the sender stopped. At two a second it took 0.1 s.
2. **Is it acceptable that a slowly read list of suspects is cut short?** 300,000 suspects were read at under 1 MB a second while a million reports came in. After a minute the list ended with `ERR down`, though the disk was sound. With no reports coming, the same reader got all of it. A client has to look for that line inside the list.
3. **Should a retired customer come back when a withdrawal leaves a resource of size 0 running?** Report a start of size 0 and its stop, retire the customer, and withdraw the stop. They stay retired, though `RETIRE` refuses a customer in that state. No money is lost.
4. **Should the server start on a journal that has been cut short?** After 200 acknowledged reports and a kill, the journal was cut in half by hand, as a bad copy might leave it. The server started with 73 of them, and logged only that it had removed 24 bytes. That's the store's own recovery. In another folder, a table file and a journal were each cut or removed, and it refused to start.

### What else was tried
- **A separate model,** against the built server: 60 runs of 2,000 random reports, withdrawals, retirements and kills, for 40 customers over eight closes. Every reply, who had each statement, the quantities, the hours and the traces' sums agreed, and no closed statement changed.
- **Races and crashes:** two closes, two retirers, two withdrawers and a reporter at once, with 20,000 customers and 16 kills or shutdowns, three of them inside a close. The bills added up.
- **Input:** the first and last years, offsets, leap seconds, fractions, odd sizes, the longest names and lines, CRLF, a line cut off by a disconnect, lines split across packets for 40 s, strangers and wrong roles.
- **Storage:** writes that fail, a second server on the same folder, a linked folder, another `--first-month`, and a close begun by the release before withdrawals and finished by this one, with retirements between.
- **Size:** 60 million events among 20,000 customers closed in 115 s and under 400 MB, and draft totals took about a minute, also while reports came in. Three million events in one customer were fine too. 500,000 running resources reported 23 months late closed in 32 s, but took 4.9 GB, which is more than README.md's figures would suggest.
