# Notes

## Open questions
Each says what the app does today.

1. **May a manager who shared a meal decide a stay that begins on its date, if that's in another
   report?** They may, since a stay claims no day, and each report's lines go to a manager on their own.
   They still decide nothing on that date in the meal's report. The alternative is to skip them in both.

## Who may see and do what
- **An employee** writes, submits and takes back their own reports. They see the rates, their
  colleagues' names, and the bosses, limits and stand-ins above them. Everyone with an account is an
  employee.
- **A manager** is an employee with a signing limit. Of other people's reports, they see only the
  days that wait for them or in which they've decided a line, with the trip's purpose, place and dates.
  They see each such day whole. If it has a fare, they also see the report's total of fares.
- **A stand-in** takes a manager's days, sees and is mailed about them as a manager is, and decides in
  their own name. They needn't have a limit.
- **A finance officer** sets the rates and everyone's boss, limit and stand-in, including their own. They
  invite and disable employees, see every submitted report, and pay other people's. The role gives no
  right to decide a line.
- **An admin** is a finance officer who also gives out roles.
- **A visitor** sees nothing, and can only join by invitation.

## Rules that always hold
A day here is one date of one report, unless a rule is about two reports.

- Approved, refused and pending amounts add up to the claim, to the cent, and none is negative.
- A day's allowance is the daily rate less each provided meal's deduction, and never below zero.
- A day is submitted with the rates that finance has set for its date, and keeps them unless its
  report is taken back.
- A stay's cap is the sum of the nightly caps on its nights' dates. All of a report's fares together
  have the fare cap on the date of its earliest fare. Provided meals lower neither.
- A stay or a fare is approved without a manager if, and only if, it has a receipt and is within its
  cap. A fare that has no receipt still counts toward the total.
- A day's other lines are approved without a manager if, and only if, together they're within its
  allowance. Nothing unused carries over between the allowance, stays and fares.
- Exactly at a cap or an allowance is within it.
- A line that needs a manager waits for its whole amount. No manager can decide any other line.
- Nobody decides a day whose lines that need a manager total more than their limit, counting those
  that are already decided. For a day that they take as a stand-in, that's the limit of the manager
  whom they stand in for, whatever their own.
- Those lines go together to the nearest manager up the chain whose limit covers them, skipping anyone
  who shared any of that day's meals, and anyone who has left. Only that manager can decide them,
  or only their stand-in if they have one. If the stand-in is the claimant, shared one of those meals,
  has left or has a stand-in too, the lines go on up the chain.
- Everyone whom the form shows under "Shared with" is saved as sharing that meal, or nothing is saved.
- Nobody decides a line of their own claim.
- Nobody starts, cancels or records the payment of their own report. If finance has nobody else, the
  report waits.
- Accounts with the same name count as one person in the three rules above, since someone whose address
  changes is invited again. Case, extra spaces and invisible characters don't make a name different.
- A manager never approves more than a line claims, and gives a reason for approving less.
- A manager who has a stand-in decides nothing, even as someone else's stand-in.
- A decision is final.
- Only its owner changes what a report claims, and only while it's a draft.
- A report's days are its trip's dates, once each.
- A stay claims its nights, and no day. Every other line claims its day, including a fare and lodging
  that has no nights.
- Nobody claims the same day in two reports, so a day's allowance is used in one report only.
- Nobody claims the same night twice, in one report or in two.
- A stay's check-out, the day after its last night, is within its trip.
- Nobody else sees a draft.
- Only finance changes the rates, a boss or a limit, or names or removes a stand-in.
- Nobody is their own boss, directly or through others.
- Only finance starts, cancels or records a payment, and only when nothing in the report is pending.
- A report has one payment at a time, and is repaid once.
- A report is only repaid after its payment has been started, and can't be taken back or changed in
  between.
- No step of a payment changes what is claimed, approved, refused or pending.
- The spreadsheet and the report's screen give an officer the same date for a payment.
- A repaid report stays repaid, even if an earlier release let its owner record that.

## Other rules
- All amounts are in US dollars. A line, a rate, a cap or a limit is at most $1,000,000.
- Rates apply from their first day until the next ones start. A draft follows them as they change.
  They include the nightly cap and the fare cap, which are $0 in rates from before there were caps.
- A Lodging expense is a stay: one bill, dated on its first night, with one night or more. A Fare is
  a plane, train or coach ticket, and a taxi is Transport.
- Lodging from before there were stays has no nights, and claims none. It counts against its day's
  allowance until its owner gives it some, and can be corrected without that. No other lodging can be
  saved without nights.
- A stay that shares a night with another in its report is refused. So is submitting a report that
  shares a night with another submitted report of that account. Both refusals name the first such night.
- A stay can begin on a day that another report claims, whichever is submitted first. Each report's
  lines for that date then go to a manager on their own, by that report's amounts and guests alone.
- A signing limit has to cover whole amounts, and not just the part over a cap or the allowance. A
  manager may reduce a line to less than its cap, or a day to less than its allowance.
- Reducing one fare doesn't release the others, since their total is of what was claimed.
- The employee, the manager and finance see a stay's nights, check-out and cap, a fare's cap and the
  report's total of fares, and why a line needs a manager. A draft shows this too.
- Approvals names the employee and the trip once, above that report's days. It says who was skipped
  and why, and only says whom a day waits for if that's someone else. "Accept all" is for the lines
  that wait.
- For a second after someone else's action has moved an Accept or an "Accept all" on the screen, or
  brought a new one, a click on it decides nothing, and says that the list has changed. A button that
  stayed where it was works at once, and so does one that only the manager's own decision moved.
- A pending day follows the chain as it is now, so a change of boss, limit or stand-in moves it at once.
- A day that nobody up the chain can decide stays pending, and finance is shown it until they change
  one of those. So the person at the top needs someone above them, such as a board member.
- Only someone who has a limit can be given a stand-in, and they have one at most. It can be any
  colleague who hasn't left, even one who is only invited, but not the manager or an account with
  their name. Like a limit, a stand-in is set for one account. One person may stand in for several.
- Chain lists who stands in for whom, and says if a stand-in has left.
- A stand-in doesn't take a day that their manager would be skipped for. It goes on up the chain.
- A stand-in stays named when their manager leaves or loses their limit, and takes no days meanwhile.
- A stand-in's decision has only their own name, so once they're removed nothing shows whom they stood
  in for, even if an officer named them just to decide her own claim.
- A stand-in who leaves stays named until finance changes that, so the manager still decides nothing.
- A day that a stand-in takes says "Waiting for Di, standing in for Bo", and tells Di whom she stands in
  for. She isn't listed as skipped on it, even if her own limit was too low. A day that she can't take
  says why. She has Approvals for as long as she's named, and afterward if she decided anything.
- A day shows "Within allowance" only if none of its lines needs a manager, decided or not.
- A day waits for a manager who hasn't accepted their invitation, and shows as "With a manager".
- A trip is at most 92 days long, and a report has at most 500 lines, whose meals list at most 2,000
  colleagues in all.
- Someone who has 50 drafts can't start another. Someone who has 50 pending reports can't submit
  another that needs a manager.
- A trip can't be changed to leave out a day that has expenses, or a check-out. A day that's left out
  loses its ticked meals.
- A report can be written during a trip, but is only submitted once its last day has begun somewhere
  on Earth. It needs at least one expense, and rates for each day that has one.
- If two trips meet on a day, a meal that either report ticks has to be ticked in the one that claims
  the day. Otherwise the second can't be submitted. A day that has only a stay needn't tick any.
- A report can be taken back until a manager has decided a line of it, unless it's being paid or has
  been repaid.
- A forgotten expense, other than a stay, can only be added by taking back any report that claims its
  day.
- Only a breakfast, a lunch or a dinner can be shared. Sharing doesn't raise the allowance.
- Text that's left in "Shared with" lists a colleague if it's the whole name of just one who hasn't
  left, whatever its case or extra spaces. Someone who is both picked and typed is listed once. Any
  other text that isn't blank stops the form, which asks for a choice from the list.
- "Shared with" doesn't offer a disabled colleague, so once they're enabled again they may decide a meal
  that they were at.
- Nobody confirms who shared a meal, or which meals were provided.
- A line may have one receipt, a picture or a PDF of up to 10 MB, which is seen by whoever sees the
  line. Each person can store 5 GB of them.
- A receipt is passed on as it came, so the manager and finance can read any location in a photo.
- A meal that's both ticked as provided and claimed is pointed out, but not refused.
- A manager is mailed five minutes after a day comes to them, once for all that came meanwhile. An
  employee is mailed when managers have finished with their report. The mail has only a link.
- A manager's mail is sent even if nothing waits any more, as when the day was taken back or decided.
- A report whose payment has been started shows as "Being paid", with who started it and when. A
  second start is refused with that name.
- Any officer or admin but the owner may finish a payment, or cancel it after confirming that no
  money went out, even if whoever started it has left. Cancelling leaves the report as it was before.
- A step of a payment is refused if the report or its payment has changed since the officer saw it.
  A payment that was started and cancelled meanwhile counts as a change.
- Until a submitted report is repaid, finance is warned of each day whose allowance is higher than
  today's rates for its date would give, or whose date now has no rates. That's only if something on
  it counts against the allowance, so not for a day with only a stay or fares. The Repayments list marks
  that report "Check the rates". A warning changes no amount and blocks no step, even if it's new.
- The same goes for a stay, or a report's fares, whose cap is higher than today's rates would give.
  That warning has both amounts, and a date that now has no rates counts as $0. It's on the stay's
  first day, or on the earliest fare's.
- A raised rate or cap gives no warning while it's left in place.
- An officer may pay someone whom they invited.
- "Ready to repay" and "Reports ready" leave out the reports being paid, which have their own total.
- The spreadsheet's "Repaid on" is in the time zone of the browser that downloads it. If that isn't
  known, it's in UTC, and the column is headed "Repaid on (UTC)".
- The spreadsheet's last column is "Status", in the screen's words.
- Search, in Repayments and People, finds a row by any status, mark or amount as it's shown, and never
  by a status word that it doesn't show. Statuses sort by how far a report has got.
- "Recently decided" has the 30 reports in which a manager last decided something, latest first.
- Someone who has left stays on the Chain screen while they're a boss, have a pending day, or are or
  have a stand-in.
- Boss lists someone who has left and a new account with their name as two choices that look the same.
- Inviting an address that's already invited replaces its name and role without saying so, and the
  account keeps its boss and limit.
- Nobody can be invited under a current colleague's name, since people pick each other by name. A
  new colleague who takes the name of one who left is skipped wherever that person would be. Every
  admin who comes from ADMIN_EMAIL is called "Admin", so those count as one person too.
