# Notes

No question about the spec is open. A *day* here is one date of one report, unless a rule is about
two reports. *Finance* is any finance officer or admin.

## Rules that always hold

### Amounts
- Approved, refused and pending amounts add up to the claim, to the cent, and none is negative.
- A day's allowance is the daily rate less each provided meal's deduction, and never below zero.
- A stay's cap is the sum of the nightly caps on its nights' dates. All of a report's fares together,
  with or without receipts, have the fare cap on the date of the earliest. Provided meals lower neither.
- A stay or a fare is approved without a manager if, and only if, it has a receipt and is within its
  cap. A day's other lines are if, and only if, together they're within its allowance. Exactly at a cap
  or an allowance is within it, and nothing unused carries over from one to another.
- A day is submitted with the rates that finance has set for its date, and keeps them unless its
  report is taken back.

### Reports
- Only its owner sees a draft, submits it or takes a report back. Only they change what it claims, and
  only while it's a draft.
- A report's days are its trip's dates, once each. A stay's check-out, the day after its last night,
  is within its trip.
- A stay claims its nights, and no day. Every other line claims its day, including a fare and lodging
  that has no nights. Nobody claims a day in two reports, so its allowance is used once. Nobody claims
  a night twice, in one report or in two.
- Everyone whom the form shows under "Shared with" is saved as sharing that meal, or nothing is saved.

### Decisions
- A line that needs a manager waits for its whole amount, and no manager can decide any other line.
- A day's lines that need a manager go together to the nearest manager up the chain whose limit covers
  their whole amounts, counting those already decided. Anyone who shared any of that day's meals, or
  has left, is skipped. Nobody else can decide them, and nobody decides a line of their own claim.
- A manager who has a stand-in decides nothing, even as someone else's stand-in. The stand-in takes
  just the days that would go to that manager, under that manager's limit, whatever their own. If the
  stand-in is the claimant, shared one of the day's meals, has left or has a stand-in too, the day
  goes on up the chain.
- A manager never approves more than a line claims, and gives a reason for approving less. A decision
  is final.

### Payments
- Only finance starts, cancels or records a payment, and only when nothing in the report is pending.
  Nobody does so for their own report, so if finance has nobody else, it waits.
- A report has one payment at a time. It's repaid once, after that payment has been started, and can't
  be taken back or changed in between. No step changes what's claimed, approved, refused or pending.
- A repaid report stays repaid, even if an earlier release let its owner record that.
- The spreadsheet and the report's screen give an officer the same date for a payment.

### People
- A visitor sees nothing, and can only join by invitation. An employee sees their own reports, the
  rates, their colleagues' names, and the bosses, limits and stand-ins above them. Finance also sees
  every submitted report, which gives no right to decide a line.
- Of other people's reports, a manager or a stand-in sees only the days that wait for them or in which
  they've decided a line. They see each such day whole, with the trip's purpose, place and dates, and
  with the report's total of fares if it has a fare.
- Only finance invites or disables someone, or changes the rates, a boss, a limit or a stand-in, which
  may be their own. Only an admin gives out roles. Nobody is their own boss, directly or through others.
- Accounts with the same name count as one person in the rules about one's own claim, meal or payment,
  since someone whose address changes is invited again. Case, extra spaces and invisible characters
  don't make a name different.

## Other rules

### Rates and limits
- Rates apply from their first day until the next ones start, and a draft follows them as they change.
- Amounts are in US dollars, and a line, a rate, a cap or a limit is at most $1,000,000. A trip is at
  most 92 days long. A report has at most 500 lines, whose meals list at most 2,000 colleagues in all.
- Someone who has 50 drafts can't start another. Someone who has 50 pending reports can't submit
  another that needs a manager.

### Writing a report
- A Lodging expense is a stay: one bill, dated on its first night, with one night or more. Only lodging
  from before there were stays has none. That counts against its day's allowance until its owner gives
  it nights, and can be corrected without them. A Fare is a plane, train or coach ticket, and a taxi
  is Transport.
- A trip can't be changed to leave out a day that has expenses, or a check-out. A day that's left out
  loses its ticked meals. A meal that's both ticked and claimed is pointed out, but not refused.
- Only a breakfast, a lunch or a dinner can be shared, and sharing doesn't raise the allowance.
  "Shared with" doesn't offer someone who has left, but keeps them if they're already listed.
- Text that's left in "Shared with" lists a colleague, once, if it's the whole name of just one whom it
  offers, whatever its case or extra spaces. Any other text that isn't blank stops the form.
- A line may have one receipt, a picture or a PDF of up to 10 MB, which stays with it through edits and
  is seen by whoever sees the line. Each person can store 5 GB of them.

### Submitting and taking back
- A report can be written during a trip, but is only submitted once its last day has begun somewhere
  on Earth. It needs at least one expense, and rates for each day that has one.
- A report can be taken back until a manager has decided a line of it, or its payment has started.
  That's the only way to add a forgotten expense, other than a stay, to a day that it claims.
- A refusal for a night that's claimed twice names the first such night.
- A stay can begin on a day that another report claims, whichever is submitted first. Each report's
  lines for that date go to a manager by that report's amounts and guests alone. So a manager who
  shared a meal in one report may decide a stay in another.
- If two trips meet on a day, a meal that either report ticks has to be ticked in the one that claims
  the day, or the second can't be submitted. A day that has only a stay needn't tick any.

### Approvals
- A pending day follows the chain as it is now, so a change of boss, limit or stand-in moves it at once.
  It waits even for a manager who hasn't accepted their invitation, and shows as "With a manager".
- A day that nobody up the chain can decide stays pending, and its report shows "Needs an approver"
  until finance changes the chain. So the person at the top needs someone above them.
- A manager may reduce a line to less than its cap, or a day to less than its allowance. Reducing one
  fare doesn't release the others, since their total is of what was claimed.
- Whoever sees a line, even in a draft, sees a stay's nights, check-out and cap, a fare's cap and the
  report's total of fares, and why it needs a manager. A day shows "Within allowance" only if none of
  its lines needs one, decided or not.
- A pending day says whom it waits for, as in "Waiting for Di, standing in for Bo", and which nearer
  managers or stand-ins were skipped, and why. Whoever gets the day isn't listed as skipped, even if
  their own limit was too low. They're only told who was skipped, and whom they stand in for.
- Approvals names the employee and the trip once, above that report's days. "Accept all" is for the
  lines that wait. "Recently decided" has the 30 reports in which the reader last decided something,
  latest first.
- For a second after someone else's action has moved an Accept or an "Accept all" on the screen, or
  brought a new one, a click on it decides nothing, and says that the list has changed. A button that
  stayed where it was works at once, and so does one that only the manager's own decision moved.
- A manager or a stand-in is mailed five minutes after a day comes to them, once for all that came
  meanwhile, and even if nothing waits by then. An employee is mailed when managers have finished with
  their report. The mail has only a link.

### Stand-ins and accounts
- Only someone who has a limit can be given a stand-in, and they have one at most. It can be any
  colleague who hasn't left, even one who has no limit, is only invited or stands in for others, but
  not an account with the manager's name.
- A stand-in stays named until finance changes that, even if either of the two leaves or the manager
  loses their limit. They have Approvals while they're named, and afterward if they decided anything.
  Their decisions have only their own name, so nothing later shows whom they stood in for.
- Chain lists who stands in for whom, and says if a stand-in has left. Someone who has left stays on it
  while they're a boss, have a pending day, or are or have a stand-in.
- Nobody can be invited under a current colleague's name, since people pick each other by name. Someone
  who takes the name of one who left is skipped wherever that person would be, and looks the same in
  Boss. Every admin who comes from ADMIN_EMAIL is called "Admin", so those count as one person too.
- Inviting an address that's already invited replaces its name and role without saying so, and the
  account keeps its boss and limit.

### Repayments
- A report whose payment has started shows as "Being paid", with who started it and when, and a second
  start is refused with that name. "Ready to repay" and "Reports ready" leave such reports out, and
  they have their own total.
- Anyone in finance but the owner may finish a payment, or cancel it after confirming that no money went
  out, even if whoever started it has left. Cancelling leaves the report as it was before. Any step is
  refused if the report has changed since the officer saw it, even by a start that was then cancelled.
- Until a submitted report is repaid, finance is warned of each allowance or cap in it that's higher
  than today's rates would give, with both amounts, and Repayments marks it "Check the rates". A date
  that now has no rates counts as $0 for a cap, and always gets the warning for an allowance. An
  allowance is only warned of if something counts against it. A stay's warning is on its first day,
  and the fares' on the earliest's. A warning changes no amount and blocks no step, even if it's new.
- The spreadsheet's "Repaid on" is in the time zone of the browser that downloads it, or else in UTC and
  headed "Repaid on (UTC)". Its last column is "Status", in the screen's words. Text that would be read
  as a formula gets an apostrophe first.
- Search, in Repayments and People, finds a row by any status, mark or amount as it's shown, and never
  by a status word that it doesn't show. Statuses sort by how far a report has got.
