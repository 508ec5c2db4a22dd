# Per Diem

Per Diem is a web app for claiming travel expenses. It approves ordinary spending by itself, and sends only the exceptions to a manager who can sign for them. It's written in Stet.

- **Employees** list what they spent on each day of a trip, and tick the meals that were provided. A hotel stay or a fare is approved at once if it has a receipt and is within its cap. A day's other expenses are approved at once if they're within its allowance.
- **Managers** are the employees who have a signing limit. The rest of a day goes to the nearest one whose limit covers it, who accepts or reduces each line. While a manager is away, a colleague can stand in for them.
- **Finance officers** set the rates, invite people, and give them bosses, limits and stand-ins. They also repay other people's reports. An **admin** is a finance officer who gives out roles too, and can demote or disable another admin.

NOTES.md has the rules in full, and AGENTS.md says how to work on the code.

## One trip, from start to finish

You need Stet, and Node 22.15 or later. Run this in the project's folder. It starts an empty server, which saves in data/.

    ADMIN_EMAIL=admin@example.com ADMIN_PASSWORD='a long password' stet run

1. **Sign in.** Open http://127.0.0.1:8080, and use that address and password. You're the admin, so you also work in finance.
2. **Set the rates.** Under Allowance, choose "Set new rates". For travel from March 1, 2026, enter a daily allowance of 200, with 15 off for breakfast, 20 for lunch and 40 for dinner. Enter a nightly cap of 150 and a fare cap of 500, and save.
3. **Invite three people,** since that's the only way to join. Under People, invite Ann, Bo and Cy as employees, at ann@example.com, bo@example.com and cy@example.com. No mail is set up, so the server prints each invitation's link in the terminal. Open each link in a private window, so that you stay signed in as the admin, and choose a password. Use that window to sign in as Ann and then Cy below.
4. **Build the chain.** As the admin, open Chain, and select and save each person in turn. Ann's boss is Bo. Bo's boss is Cy, and his signing limit is 300. Cy's limit is 1000.
5. **Write the report.** As Ann, choose "New report", for a trade fair in Chicago from March 2 to March 3, 2026. Add these four expenses, and tick "Lunch provided" on March 3. That day's allowance falls from $200.00 to $180.00.

   | Day | Description | Amount | Kind | What else to enter |
   |-|-|-|-|-|
   | March 2 | Hotel | 140 | Lodging | Enter 1 night. Once it's saved, attach any JPEG, PNG or PDF as its receipt. |
   | March 2 | Taxi to the hotel | 30 | Transport | |
   | March 3 | Steakhouse | 190 | Dinner | Choose Bo under "Shared with". |
   | March 3 | Taxi to the airport | 24 | Transport | |

6. **Submit it.** Ann has claimed $384.00. March 2 passes, so $170.00 is approved at once. March 3 is over its allowance, so all of its $214.00 is pending. Bo's limit would cover that, but he was at the dinner, so the day says "Waiting for Cy. Bo shared a meal."
7. **Decide it.** As Cy, open Approvals and accept the taxi. Reduce the dinner to 150, with the reason "No wine". Ann's report now says "Decided", with $344.00 approved, $40.00 refused and Cy's reason.
8. **Repay it.** As the admin, open Repay, where $344.00 is ready to repay. Choose "Start payment", which holds the report as it is. The app moves no money, so this is when you'd send it. Then choose "Mark as repaid", and confirm. Ann's report now says "Repaid", and that $344.00 was repaid today.

src/walkthrough.tests takes these same steps on the screens, and checks those amounts.

## What's proved

A proof covers every input, where a test tries only some. These commands check both, and the second needs Chromium and Python 3.

    stet prove --thorough
    stet test --thorough --scripts

The proofs stop at the server's reply. They take Stet's store and sign-in on trust, and each person's role, and whether they've left, as saved. They say nothing of a call that panics or runs out of memory, or of a disk that fails. A rule is about one account, unless it mentions names. The next section lists what each group leaves to tests.

**The amounts** (src/report/, src/shown.stet, src/reports.stet, share/allowance.stet)
- Approved, refused and pending amounts add up to the claim, and none is negative, for every line, day and report. When a report is opened, its lines add up to their day and its days to its total, for each of those amounts.
- A day's allowance is its daily rate less the deduction for each provided meal, and never below zero.
- A line that has nights is a stay. It needs no manager if, and only if, it has a receipt and is within the sum of those nights' caps. A fare needs none if, and only if, it has a receipt and the report's fares together are within the fare cap on the date of the earliest. A day's other lines need no manager if, and only if, together they're within its allowance.
- A line that needs no manager is approved in full. Any other is pending until a manager decides it. What they approve is then approved, and the rest is refused.

**Who gets a day** (src/routing.stet, src/chain.stet)
- A day goes to the nearest manager up the chain whose limit covers its lines that need a manager, counting those already decided. It has no approver only if nobody qualifies.
- A manager is skipped if they've left, or if they or an account with their name made the claim or is listed at one of that day's meals.
- No day goes to someone who has a stand-in. It goes to the stand-in, under that manager's limit. It goes on up the chain if the stand-in would be skipped for one of those reasons, or has a stand-in too.
- Naming a stand-in changes nothing else in the chain, and no report. The one who is named is someone else, who hasn't left.

**Decisions** (src/approvals.stet)
- Every day that waits for a manager or a stand-in is in their list.
- They can decide any of its lines that still waits, if the report hasn't changed since they saw it. They can't approve more than was claimed, or less without a reason. Every other decision is refused.
- A decision saves the typed amount and reason on the chosen line, and changes no other line. "Accept all" approves in full just the lines that were waiting.

**Every change that the server saves** (src/state.stet, src/report_rules.stet). These are also checked on each write.
- A report's days are its trip's dates, once each. Each stay checks out within its trip, and no two stays in a report share a night. The server also checks this of the reports that an earlier release saved, and won't start if one is wrong.
- Only its owner submits a report, takes it back or changes what it claims, and they can only change a draft.
- Each day is submitted with the rates and caps that finance has set for its date, and keeps them until the report is taken back. No expense is submitted for a day that has no rates.
- Only the person whom a day goes to decides its lines, and only those that need a manager. So nobody decides their own claim, or decides anything while they have a stand-in. A decision is final.
- Only finance changes the rates, a boss, a limit or a stand-in, and no new boss puts someone above themselves.
- Only finance starts, cancels or records a payment, and only when nothing is pending. Nobody does so for their own report, or for that of an account with their name.
- A report is only repaid after its payment has been started. One payment never replaces another, and a repaid report stays repaid.
- While a report is being paid, and once it's repaid, it can't be taken back or changed. No step of a payment changes its amounts.

**Two reports** (src/submitting.stet)
- The check before submitting refuses a draft that shares a night with another report that its owner has submitted. It also refuses one that uses the allowance of a date on which such a report has used any.

**Finance's warnings,** on a report that's submitted and not yet repaid (src/rate_warnings.stet)
- A day gets a warning if it was within its allowance, and would be over it at the rates now set for its date. It gets none about its allowance unless something on it counts against that.
- Each stay that's found in the report gets a warning if those rates would lower its cap, and so do the report's fares.

**Drafts** (src/privacy.stet)
- Anyone who opens someone else's draft, even finance, gets the same answer as if it didn't exist. So do the checks that guard editing, deciding and receipts.

## What's only tested

These are the parts that each group of proofs leaves out.
- **The amounts.** It's only tested that new lodging always has nights, and that nothing else does.
- **Who gets a day.** The names and reasons that a day shows are only tested, and so is which names count as the same. It's only tested that a manager needs a limit to have a stand-in, that an account with their name can't be it, and that a new boss or limit leaves the stand-in in place.
- **Decisions.** The order of a manager's list, and that it has nothing else in it, are only tested. A decision's amount and reason are checked on each write, in case another route ever saves one.
- **Every change.** Those proofs say what can't happen. Apart from decisions, it's only tested that a fair request succeeds, and saves what was typed.
- **Two reports.** It's only tested that submitting makes that check, which night a refusal names, and that a stay may begin on another report's day. The store checks on each write that nobody claims a day or a night twice. That a meal which is ticked in one report is deducted in another is checked when the second is submitted, and compared with the model below.
- **Warnings.** Finding a report's stays, the amounts in a warning, and which other days get one are only tested.
- **Drafts.** It's only tested that each request goes through those checks, and that no list or count gives a draft away.

These have no proof at all.
- **Accounts.** It's tested that people join only by invitation, that just an admin gives out roles, and that disabling someone counts as leaving. It's checked on each write that only finance sets someone else's name.
- **Who else sees what.** The compiler checks that only the rules and three functions in src/access.stet can open a saved report, besides its indexes. Tests compare what outsiders are sent with and without a secret. The access test can't judge `waiting_count`, a bare number, so that's compared with the model instead. Nor can it make up a call that names a stand-in, so src/stand_ins.tests checks who may.
- **The screens, receipts, mail and spreadsheet** are tested, as are stale screens, races, lost replies and crashes. So is the spreadsheet's date for a payment, against the screen's (src/repaid_dates.tests).
- **Two rules are kept by the page alone,** and the server can't tell if they're broken. A meal is saved with everyone whom its form shows (src/guests.tests), and a click doesn't accept a claim that someone else has just moved under it (src/accepting.tests).
- **Whole histories** are compared with a plain model. In src/sequences.tests, six people write up meals, stays and fares, then submit, decide and pay while the chain, its stand-ins and the rates change. After each action, the server and the model have to agree on whether it was allowed, and on everyone's lists. It takes 128 runs of 150 drawn actions, or four runs without `--thorough`. Deleting a draft, and the limits on a trip's length and last day, have only fixed tests.
- **The limits on what one employee can save** are each reached by test/flooding.py, in a company of 1,000.
- **Earlier releases' data** is opened by four scripts in test/. It's from before payments had a start (earlier_payments.py), before there were caps (earlier_lodging.py), before there were stand-ins (earlier_chain.py), and from when a stay claimed its first day (earlier_stays.py).

## What it doesn't prevent

- The app takes people's word for which meals were provided and who shared them. It doesn't read receipts, so any picture or PDF counts as one, and it can't tell that one bill or trip was entered as several.
- A signing limit is for one day, so a manager may approve more than that in a whole report.
- A second account under another name isn't recognized. Even under the same name, each account can claim the same days and nights. A stand-in is set for one account too, so a manager's second account can still decide.
- An officer can raise the allowance for their own trip or choose their own approver, and a raised rate or cap gives no warning while it's left in place. Someone else then has to pay the report, but that doesn't stop two officers acting together, or an admin with a second account under another name. An officer can also invite such an account as an employee, and then pay it.
- A receipt's photo keeps any location that's in it, which the manager and finance can read.
- Nothing limits the length of a manager's list as a whole.
- The server uses the time zones that it was built with. If a country changes its clocks, the spreadsheet's date and the screen's can differ near midnight there, until it's built with newer ones.

## Stet's parts

The page uses the look, data_table, tree_view, uploads, icons, dialog, toasts, tabs, menus and combobox. A day's lines don't use data_table, since they have no columns to sort, and carry notes and buttons of their own. The chain doesn't use tree_view's `movable`, since a slip of the mouse would reroute claims, so a boss is chosen in a form and saved.

## Putting it online
Stet's pages are experimental, and `stet doc KNOWN.pages` lists their known bugs.

For a hosting service, run `stet release --verify --target x86_64-linux-gnu` and then `stet deploy docker`, which adds a Dockerfile and out/backup. Ship everything in out/, and give it these settings. `stet doc DEPLOY BACKUPS` has the rest.
- HOST=0.0.0.0 serves other machines, and PORT is 8080 by default. HOSTS lists the names that people call it by, separated by commas, such as notes.example.com or a router's nas.lan or nas.fritz.box. The server refuses any other, apart from an address or a local name such as localhost.
- STET_BEHIND_PROXY=https says that a proxy in front of it handles TLS. With no proxy, as on a local network, set it to `none`. Passwords and cookies then travel unencrypted.
- DATA is the folder that it saves in, which has to be on a disk that lasts. After the first start, set DATA_THERE=1, so that it won't start empty if that disk is missing. Back it up with `out/backup --from FOLDER --to NEW_FOLDER`, and never with cp.
- ADMIN_EMAIL and ADMIN_PASSWORD add an admin. Use an address that's yours, since its mail can reset the password. If no admin can sign in, a new address adds another.
- SMTP is the mail relay's HOST:PORT, and SMTP_LOGIN is user:password@HOST if it needs a login. MAIL_FROM is the sender's address, and SITE_URL is where a mail's links lead. With none of these four set, each mail is printed and isn't sent.

While a manager's mail is held for its five minutes, the log wrongly warns that whatever should handle it "is down, is rejecting it or is falling behind", even with a working relay.

Rates that were saved before there were caps have caps of $0, so every new stay and fare on their dates needs a manager until finance sets new ones.

A release from before there were caps refuses to start on data that has them. The same goes for one from before payments had a start, once one has been started, and for one from before there were stand-ins, once one has been named. One in which a stay claimed its first day refuses to start once two reports have lines on one date.
