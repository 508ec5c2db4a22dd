# Reviews

## 2027-01-08, at 9deec42

One small bug. I saw no wrong amount, wrong approver, leak, lost data or panic.

**Tried on the built server:** strangers and employees on finance's routes, others' drafts and receipts;
inviting, disabling and withdrawing twice; replaced, shared, empty, HTML and 10 MB receipts; absurd
nights; a formula in the spreadsheet; 40 races of naming a stand-in, two decisions and a taking back;
and a kill and restart with 16,000 repaid reports. A manager's list of 13,800 days took 1.3 s to send.

**Tried on the page,** partly in Chromium: Chain's two forms together, a stand-in removed mid-decision,
two tabs editing one line, a double click on Submit, odd amounts and years, mail to three people at
once, a phone's width, and 700 random steps.

### Bug: searching Repayments for a status finds nothing

- **Input:** Bo signs for $300 and Cy for $1,000. Ann submits three reports, with taxis of $25, $250 and
  $2,500. Repayments shows them as "Decided", "With a manager" and "Needs an approver". Fay types each of
  those into its Search.
- **Right answer:** the row that shows those words, as she gets for "Being paid", a name or an amount.
  The alert above the table says that a report is stuck without saying which, and there's no filter.
- **What it did:** "No results" for all three, so it seems that nothing is ready to pay or needs an
  approver. "settled" and "stuck", which no row shows, do find their rows.

### For the owner to decide

I saw each of these. README.md or NOTES.md allows all but the last two.

1. **One officer can pay out any sum alone.** Fay invited "Pat" at an address that she reads, made herself
   his boss with a $50,000 limit, and then approved and repaid his $9,000 claim.
2. **An officer can pass her own claim with no warning.** Fay set a $5,000 rate for just one day, left it
   in place, and claimed a $4,900 taxi. Another officer saw it as "Decided", with no mark.
3. **An officer can choose her approver for a moment.** Fay named Ann, who has no limit, as her boss's
   stand-in. Ann accepted Fay's $990, and Fay removed her. The decision has only Ann's name, and not whom
   she stood in for. Nothing on the report or in Chain then shows why she could sign.
4. **A limit is for one day, even for fares.** Three $300 fares on three days were $400 over their cap,
   and all $900 was approved under Bo's $300 limit.
5. **One bill can be entered as several, or as another kind.** Two one-day reports each had a $500 fare
   with the very same receipt file, and both passed. So did a $1,000 car hire, as five days of $200. A
   dinner entered as "Other" has no guests, so nobody is skipped for it.
6. **A second account escapes two rules.** Ann was invited again under her name, and claimed a day that
   her first account had claimed. It passed at once. While Bo had a stand-in, a day still went to his
   second account.
7. **A stand-in doesn't get a meal that only the manager shared** (NOTES.md's first question). With nobody
   above Bo, it showed "Needs an approver", though Di was free to decide it.
8. **A receipt's photo keeps its location.** Finance was sent the picture byte for byte.
9. **The spreadsheet's "Repaid on" is a UTC date, and doesn't say so.** For a payment marked at 5 pm on
   March 1 in Los Angeles, the report says "Mar 1, 2027" and the spreadsheet 2027-03-02. At a month's end,
   that puts it in the wrong month.
10. **Boss offers two choices that look the same** once Bo has been disabled and invited again: "bo" and
    "bo". One is the account that has left, whose days go past him to Cy. The list doesn't say which.

## 2027-01-08, a second look, at d6d2882

One bug that sends a day to the wrong manager, and more cases of the search bug above. I saw no wrong
amount, leak or panic.

**Tried in Chromium, on the built server:** names typed but not picked; double clicks and a held Enter on
Accept; amounts typed in six locales; Submit during an upload; Back after signing out; a demotion and a
disabling with tabs open; Chain with 2,000 people; and a draft of 499 lines. Approvals with 2,442 days
took 10 s to open, and 1 s to accept one.

**Tried on the server and in scenes:** a relay that defers or refuses one address; a restart while mail
is held; a meal's tick that's lost or late, followed by Submit; an invisible reason; inviting an address
again; a receipt after three days and a restart; a second server on the same data; and a store that's cut
short, altered or missing a file. Each kind of damage stopped the server or was logged. I couldn't try
out/backup, since this toolchain can't write it.

### Bug 1: a name typed in "Shared with" is dropped, so that manager decides their own meal

- **Input:** Ann's boss is Bo ($300), and his is Cy ($1,000). She adds a $250 Dinner, types Bo's whole
  name in "Shared with", and presses Tab. The field still shows "bo", above "Nobody who was at the table
  can decide this day". She clicks "Save expense", and then Submit.
- **Right answer:** Bo is saved as sharing it and the day goes to Cy, or else the form stops and asks her
  to pick him. SPEC.md skips anyone listed as sharing the meal, and the form showed him as listed. In
  Chain, Boss takes a whole name that's typed in this way, and answers other text with "Choose one of the
  options."
- **What it did:** saved the dinner with no guests, and no message. The report said "Waiting for bo", and
  Bo accepted the $250. After that Ann can't take it back, and nothing shows finance that he was there.
  The name is also dropped if she clicks "Save expense" without the Tab. Pressing Enter after it keeps it.

### Bug 2: Search also misses amounts as they're shown, and People's badges

- **Input:** Repayments has rows that show "$25.50" and "$1,250.00", and Fay types each into Search.
  People has two rows marked "Invited" and one marked "Disabled", and the admin types each word.
- **Right answer:** the rows that show that text, as for "25.50", "1,250" or "Finance".
- **What it did:** "No results" for all four. So an amount copied from a row doesn't find it, and it
  seems that no invitation is outstanding.

### For the owner to decide

I saw each of these. The numbers go on from the last review's.

11. **A click can accept a different claim.** Bo pointed at Accept on Ann's $250. She took it back, and
    Di's $299 moved into its place. His click, a tenth of a second later, approved Di's. A decision is
    final, and Accept doesn't ask first. A double click does accept only one.
12. **A disabled colleague can't be listed at a meal.** While Bo was disabled, "Shared with" didn't offer
    him, so Ann's dinner had no guests. Once he was enabled again, the day went to him.
13. **Two trips that meet on a day can leave a hotel bill with no report to go in.** Ann's first report
    had a breakfast on its last day, and was repaid. Her next trip's stay began that night, and was refused
    with "A day's expenses go in one report". NOTES.md has that rule, though a stay uses no allowance.
14. **Inviting an address that's already invited replaces its name and role, without saying so.** Gus was
    invited to finance and given a $5,000 limit. The admin invited "Hal" at Gus's address, with the form's
    first role. Gus's account became Hal, an employee, and kept the limit.
15. **A manager is mailed when nothing waits.** "Expenses are waiting for your decision" came five minutes
    after a day that had been taken back at once, and after one that the manager had already accepted.
16. **Holding a manager's mail logs a false alarm.** Two minutes into the usual five, with a working relay,
    the log says "whatever should handle it is down, is rejecting it or is falling behind". An operator
    would learn to ignore that line, and miss a real outage.
