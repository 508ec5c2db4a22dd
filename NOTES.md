# Notes

## Open questions
Each says what the app does today.

1. **Should an officer pay someone whom they invited?** They may. So one officer alone can invite an
   employee under another name, claim from that account, and pay it. The alternative is that someone
   else pays those reports, or that only admins invite.
2. **Should a raised rate that's still set be pointed out?** It isn't, since a warning compares with
   the rates as they are now. An officer who leaves theirs in place until they're repaid gets none,
   though the day shows its rate to whoever pays. The alternative is to show who set each rate.

## Who may see and do what
- **An employee** writes, submits and takes back their own reports. They see the rates, their
  colleagues' names, and the bosses and limits above them. Everyone with an account is an employee.
- **A manager** is an employee with a signing limit. Of other people's reports, they see only the
  days that wait for them or in which they've decided a line, with the trip's purpose, place and dates.
- **A finance officer** sets the rates and everyone's boss and limit, including their own. They
  invite and disable employees, see every submitted report, and pay other people's. The role gives no
  right to decide a line.
- **An admin** is a finance officer who also gives out roles.
- **A visitor** sees nothing, and can only join by invitation.

## Rules that always hold
- Approved, refused and pending amounts add up to the claim, to the cent, and none is negative.
- A day's allowance is the daily rate less each provided meal's deduction, and never below zero.
- A day is submitted with the rates that finance has set for its date, and keeps them unless its
  report is taken back.
- A day that's within its allowance, or exactly at it, is approved in full, and no manager sees it.
- Nothing on a day that's over its allowance is approved until a manager approves it.
- An exception goes to the nearest manager up the chain whose limit covers it, skipping anyone who
  shared one of that day's meals, and anyone who has left. Only that manager can decide it.
- Nobody decides a line of their own claim.
- Nobody starts, cancels or records the payment of their own report. If finance has nobody else, the
  report waits.
- Accounts with the same name count as one person in the three rules above, since someone whose address
  changes is invited again. Case, extra spaces and invisible characters don't make a name different.
- A manager never approves more than a line claims, and gives a reason for approving less.
- A decision is final.
- Only its owner changes what a report claims, and only while it's a draft.
- A report's days are its trip's dates, once each.
- Nobody claims the same day in two reports.
- Nobody else sees a draft.
- Only finance changes the rates, a boss or a limit.
- Nobody is their own boss, directly or through others.
- Only finance starts, cancels or records a payment, and only when nothing in the report is pending.
- A report has one payment at a time, and is repaid once.
- A report is only repaid after its payment has been started, and can't be taken back or changed in
  between.
- No step of a payment changes what is claimed, approved, refused or pending.
- A repaid report stays repaid, even if an earlier release let its owner record that.

## Other rules
- All amounts are in US dollars. A line, a rate or a limit is at most $1,000,000.
- Rates apply from their first day until the next ones start. A draft follows them as they change.
- Every line counts against the allowance, including hotels and fares.
- An exception is a whole day, and not a line, so that a bill can't be split to stay under a limit.
- A signing limit has to cover the day's total, and not just the part over the allowance. A manager
  may reduce a day to less than its allowance.
- A pending day follows the chain as it is now, so a new boss or limit moves it at once.
- A day that nobody up the chain can decide stays pending, and finance is shown it until they change
  a boss or a limit. So the person at the top needs someone above them, such as a board member.
- A day waits for a manager who hasn't accepted their invitation, and shows as "With a manager".
- A trip is at most 92 days long, and a report has at most 500 lines, whose meals list at most 2,000
  colleagues in all.
- Someone who has 50 drafts can't start another. Someone who has 50 pending reports can't submit
  another that needs a manager.
- A trip can't be changed to leave out a day that has expenses. A day that's left out loses its
  ticked meals.
- A report can be written during a trip, but is only submitted once its last day has begun somewhere
  on Earth. It needs at least one expense, and rates for each day that has one.
- If two trips meet on a day, a meal that either report ticks has to be ticked in the one that has
  the day's expenses. Otherwise the second can't be submitted.
- A report can be taken back until a manager has decided a line of it, unless it's being paid or has
  been repaid.
- A forgotten expense can only be added by taking back the report that claims its day.
- Only a breakfast, a lunch or a dinner can be shared. Sharing doesn't raise the allowance.
- Nobody confirms who shared a meal, or which meals were provided.
- A line may have one receipt, a picture or a PDF of up to 10 MB, which is seen by whoever sees the
  line. Each person can store 5 GB of them.
- A receipt is passed on as it came, so the manager and finance can read any location in a photo.
- A meal that's both ticked as provided and claimed is pointed out, but not refused.
- A manager is mailed five minutes after a day comes to them, once for all that came meanwhile. An
  employee is mailed when managers have finished with their report. The mail has only a link.
- A report whose payment has been started shows as "Being paid", with who started it and when. A
  second start is refused with that name.
- Any officer or admin but the owner may finish a payment, or cancel it after confirming that no
  money went out, even if whoever started it has left. Cancelling leaves the report as it was before.
- A step of a payment is refused if the report or its payment has changed since the officer saw it.
  A payment that was started and cancelled meanwhile counts as a change.
- Until a submitted report is repaid, finance is warned of each day with expenses whose allowance is
  higher than today's rates for its date would give, or whose date now has no rates. The Repayments
  list marks that report. A warning changes no amount and blocks no step, even if it's new.
- "Ready to repay" and "Reports ready" leave out the reports being paid, which have their own total.
- The spreadsheet's last column is "Status", in the screen's words.
- "Recently decided" has the 30 reports in which a manager last decided something, latest first.
- Someone who has left stays on the Chain screen while they're a boss or have a pending day.
- Nobody can be invited under a current colleague's name, since people pick each other by name. A
  new colleague who takes the name of one who left is skipped wherever that person would be. Every
  admin who comes from ADMIN_EMAIL is called "Admin", so those count as one person too.
