# Reviews

## 2027-01-08, at 9deec42

One small bug. I saw no wrong amount, wrong approver, leak, lost data or panic.

**Tried on the built server:** strangers and employees on finance's routes, others' drafts and receipts;
inviting, disabling and withdrawing twice; replaced, shared, empty, HTML and 10 MB receipts; absurd
nights; a formula in the spreadsheet; 40 races of naming a stand-in, two decisions and a taking back;
and a kill and restart with 16,000 repaid reports. A manager's list of 13,800 days took 1.3 s to send.

**Tried on the page,** partly in Chromium: Chain's two forms together, a stand-in removed mid-decision,
two tabs editing one line, a double click on Submit, odd amounts and years, mail to three people at
once, a phone's width, and 700 random steps.

### Bug: searching Repayments for a status finds nothing

- **Input:** Bo signs for $300 and Cy for $1,000. Ann submits three reports, with taxis of $25, $250 and
  $2,500. Repayments shows them as "Decided", "With a manager" and "Needs an approver". Fay types each of
  those into its Search.
- **Right answer:** the row that shows those words, as she gets for "Being paid", a name or an amount.
  The alert above the table says that a report is stuck without saying which, and there's no filter.
- **What it did:** "No results" for all three, so it seems that nothing is ready to pay or needs an
  approver. "settled" and "stuck", which no row shows, do find their rows.

### For the owner to decide

I saw each of these. README.md or NOTES.md allows all but the last two.

1. **One officer can pay out any sum alone.** Fay invited "Pat" at an address that she reads, made herself
   his boss with a $50,000 limit, and then approved and repaid his $9,000 claim.
2. **An officer can pass her own claim with no warning.** Fay set a $5,000 rate for just one day, left it
   in place, and claimed a $4,900 taxi. Another officer saw it as "Decided", with no mark.
3. **An officer can choose her approver for a moment.** Fay named Ann, who has no limit, as her boss's
   stand-in. Ann accepted Fay's $990, and Fay removed her. The decision has only Ann's name, and not whom
   she stood in for. Nothing on the report or in Chain then shows why she could sign.
4. **A limit is for one day, even for fares.** Three $300 fares on three days were $400 over their cap,
   and all $900 was approved under Bo's $300 limit.
5. **One bill can be entered as several, or as another kind.** Two one-day reports each had a $500 fare
   with the very same receipt file, and both passed. So did a $1,000 car hire, as five days of $200. A
   dinner entered as "Other" has no guests, so nobody is skipped for it.
6. **A second account escapes two rules.** Ann was invited again under her name, and claimed a day that
   her first account had claimed. It passed at once. While Bo had a stand-in, a day still went to his
   second account.
7. **A stand-in doesn't get a meal that only the manager shared** (NOTES.md's first question). With nobody
   above Bo, it showed "Needs an approver", though Di was free to decide it.
8. **A receipt's photo keeps its location.** Finance was sent the picture byte for byte.
9. **The spreadsheet's "Repaid on" is a UTC date, and doesn't say so.** For a payment marked at 5 pm on
   March 1 in Los Angeles, the report says "Mar 1, 2027" and the spreadsheet 2027-03-02. At a month's end,
   that puts it in the wrong month.
10. **Boss offers two choices that look the same** once Bo has been disabled and invited again: "bo" and
    "bo". One is the account that has left, whose days go past him to Cy. The list doesn't say which.
