# Per Diem

A web app for travel expenses, written in Stet. Employees list what they spent on each day of a trip, and tick the meals that were provided. A hotel stay or a fare is approved at once if it has a receipt and is within its cap, and so are a day's other lines if they're within its allowance. The rest of a day goes to the nearest manager who can sign for it, who accepts or reduces each of those lines. While a manager is away, finance can name a colleague to stand in for them. The employee sees what will be repaid and why, and someone else in finance pays it. They start the payment, which holds the report, then send the money and mark it as repaid. NOTES.md has the rules.

## Starting it

    ADMIN_EMAIL=you@example.com ADMIN_PASSWORD='a long password' stet run --watch

That needs Node 22.15 or later. Open http://127.0.0.1:8081 and sign in. Set the rates and caps under Allowance, invite colleagues under People, and give them bosses, limits and stand-ins under Chain. People join only by invitation, and with no mail settings each invitation's link is printed. Any admin can demote or disable another.

## What's proved

Three gaps apply to many of these rules:
- A rule is about one account, unless it mentions names. Which names count as the same is only tested, and a second account under another name isn't recognized.
- The proofs take each person's role, and whether they've left, as saved. It's only tested that just an admin gives out roles, and that disabling someone counts as leaving.
- The proofs stop at the server's reply, so what a screen, a mail or the spreadsheet says is only tested. They take Stet's store and sign-in on trust, and say nothing of a call that panics or runs out of memory, or of a disk that fails.

About the sums (src/report.stet, src/shown.stet, src/reports.stet, share/allowance.stet):
- Approved, refused and pending amounts add up to the claim, and none is negative, for every line, day and report.
- A day's allowance is its daily rate less the deduction for each of its provided meals, and never below zero.
- A stay is a line that has nights. It needs no manager if, and only if, it has a receipt and is within the sum of those nights' caps. It's only tested that new lodging always has nights, and that nothing else does.
- A fare needs no manager if, and only if, it has a receipt and the report's fares together are within the fare cap on the date of the earliest.
- A day's other lines need no manager if, and only if, together they're within its allowance.
- A line that needs no manager is approved in full. Any other is pending until a manager decides it. What they approve is then approved, and the rest is refused.
- When a report is opened, its lines add up to their day and its days to its total, for each of those amounts.

About who gets a day (src/routing.stet):
- A day goes to the nearest manager up the chain whose limit covers its lines that need a manager, counting those already decided. A limit is for one day, so a manager may approve more than that in a whole report.
- A manager is skipped if they've left, or if they or an account with their name made the claim or is listed at one of that day's meals.
- If the manager has a stand-in, the day goes to the stand-in, under that manager's limit. It goes on up the chain if the stand-in would be skipped for one of those reasons, or has a stand-in too.
- No day goes to someone who has a stand-in.
- A day has no approver only if nobody qualifies.

The names and reasons that a day shows for this are only tested.

About naming a stand-in (src/chain.stet):
- It changes nothing else in the chain, and no report.
- The stand-in is someone else, who hasn't left.

It's only tested that the manager needs a limit, that an account with the manager's name is refused, and that a new boss or limit leaves the stand-in in place.

About deciding (src/approvals.stet):
- Every day that waits for a manager or a stand-in is in their list. The list's order, and that it has nothing else, are only tested.
- A day's approver can decide any of its lines that still waits, if the report hasn't changed since they saw it. They can't approve more than was claimed, or less without a reason. Every other decision is refused.
- A decision saves the typed amount and reason on the chosen line, and changes no other line. "Accept all" approves in full just the lines that were waiting.

About every change that the server saves (src/state.stet, src/report_rules.stet). These are also checked on each write:
- A report's days are its trip's dates, once each. The server also checks this of the reports that an earlier release saved, and won't start if one is wrong.
- Each stay checks out within its trip, and no two stays in a report share a night.
- Each day is submitted with the rates and caps that finance has set for its date, and keeps them until the report is taken back. No expense is submitted for a day that has no rates.
- Only the person whom a day goes to decides its lines, and only those that need a manager. So nobody decides their own claim, or decides anything while they have a stand-in.
- A decision is final.
- Only its owner submits a report, takes it back or changes what it claims, and they can only change a draft.
- Only finance changes the rates, a boss, a limit or a stand-in, and no new boss puts someone above themselves.
- Only finance starts, cancels or records a payment, and only when nothing is pending. Nobody does so for their own report, or for that of an account with their name.
- A report is only repaid after its payment has been started. One payment never replaces another, and a repaid report stays repaid.
- While a report is being paid, and once it's repaid, it can't be taken back or changed. No step of a payment changes its amounts.

Those say what can't happen. Apart from decisions, it's only tested that a fair request succeeds, and saves what was typed.

About days and nights in two reports (src/submitting.stet):
- The check before submitting refuses a draft that shares a night with another report that its owner has submitted.
- It also refuses one that uses the allowance of a date on which such a report has used any.

That submitting makes that check, which night a refusal names, and that a stay may begin on another report's day are only tested. The store also checks both rules on each write.

About finance's warnings on a report that's submitted and not yet repaid (src/rate_warnings.stet):
- A day gets a warning if it was within its allowance, and would be over it at the rates now set for its date.
- So does a stay, or the report's fares, whose cap those rates would lower. Finding the stays is only tested.
- A day gets no warning about its allowance unless something on it counts against that.

The amounts in a warning, and which other days get one, are only tested.

About drafts (src/privacy.stet):
- Anyone who opens someone else's draft, even finance, gets the same answer as if it didn't exist.
- So do the checks that guard editing, deciding and receipts. That each request goes through those checks, and that no list or count gives a draft away, are only tested.

## What's only checked or tested

- Checked on each write: nobody claims a day in two reports, and only finance sets someone else's name. So are a decision's amount and reason, in case another route ever saves one.
- Whole histories. src/sequences.tests takes 128 runs of 150 drawn actions on both the server and a plain model, in which six people write up meals, stays and fares, then submit, decide and pay while the chain, its stand-ins and the rates change. After each action it compares whether that was allowed, and everyone's lists. A plain `stet test` takes four runs. Deleting a draft, and the limits on a trip's length and last day, have only fixed tests.
- That a meal which is ticked in one report is deducted in another that claims the same day. That's checked when the second is submitted, and compared with the model.
- The limits on what one employee can save. test/flooding.py reaches each of them in a company of 1,000. Nothing limits a manager's list as a whole.
- Who else sees what. The compiler checks that only the rules and three functions in src/access.stet can open a saved report, besides its indexes. Tests compare what outsiders are sent with and without a secret. The access test notes that it can't judge `waiting_count`, a bare number, so that's compared with the model instead. It also can't make up a call that names a stand-in, so src/stand_ins.tests checks who may.
- That data from before payments had a start still opens, and can be paid (test/earlier_payments.py). So does data from before there were caps, whose lodging counts against the allowance (test/earlier_lodging.py), from before there were stand-ins (test/earlier_chain.py), and from when a stay claimed its first day (test/earlier_stays.py).
- That a meal is saved with everyone whom its form shows (src/guests.tests), and that a click doesn't accept a claim that someone else has just moved under it (src/accepting.tests). The page keeps both rules, and the server can't tell.
- That the spreadsheet dates a payment as the screen does (src/repaid_dates.tests). The server uses the time zones that it was built with, so if a country changes its clocks, the two can differ near midnight there until it's built with newer ones.
- The screens, receipts, mail and spreadsheet, and what happens with stale screens, races, lost replies and crashes.

The app takes people's word for which meals were provided and who shared them. It doesn't read receipts, so any picture or PDF counts as one, and it can't tell that one bill or trip was entered as several. Days and nights are claimed once for each account, so someone who has two could claim them in both. A stand-in is also set for one account, so a manager's second account can still decide. A receipt's photo keeps any location that's in it, which the manager and finance can read.

An officer can still raise the allowance for their own trip or choose their own approver, but someone else then has to pay it. That doesn't stop two officers acting together, or an admin with a second account under another name. An officer can also invite such an account as an employee, and a raised rate or cap gives no warning while it's left in place.

    stet prove --thorough
    stet test --thorough --scripts    # also needs Chromium and Python 3

## Stet's parts

The page uses the look, data_table, tree_view, uploads, icons, dialog, toasts, tabs, menus and combobox. It leaves out:
- data_table for a day's lines, which have no columns to sort, and carry notes and buttons of their own.
- tree_view's `movable`, since a slip of the mouse would reroute claims. A boss is chosen in a form and saved.

## Putting it online
Stet's pages are experimental, and `stet doc KNOWN.pages` lists their known bugs.

For a hosting service, run `stet release --verify --target x86_64-linux-gnu` and then `stet deploy docker`, which adds a Dockerfile and out/backup. Ship everything in out/, and give it these settings. `stet doc DEPLOY BACKUPS` has the rest.
- HOST=0.0.0.0 serves other machines, and PORT is 8080 by default. HOSTS lists the names that people call it by, separated by commas, such as notes.example.com or a router's nas.lan or nas.fritz.box. The server refuses any other, apart from an address or a local name such as localhost.
- STET_BEHIND_PROXY=https says that a proxy in front of it handles TLS. With no proxy, as on a local network, set it to `none`. Passwords and cookies then travel unencrypted.
- DATA is the folder that it saves in, which has to be on a disk that lasts. After the first start, set DATA_THERE=1, so that it won't start empty if that disk is missing. Back it up with `out/backup --from FOLDER --to NEW_FOLDER`, and never with cp.
- ADMIN_EMAIL and ADMIN_PASSWORD add an admin. Use an address that's yours, since its mail can reset the password. If no admin can sign in, a new address adds another.
- SMTP is the mail relay's HOST:PORT, and SMTP_LOGIN is user:password@HOST if it needs a login. MAIL_FROM is the sender's address, and SITE_URL is where a mail's links lead.

While a manager's mail is held for its five minutes, the log wrongly warns that whatever should handle it "is down, is rejecting it or is falling behind", even with a working relay.

Rates that were saved before there were caps have caps of $0, so every new stay and fare on their dates needs a manager until finance sets new ones.

A release from before there were caps refuses to start on data that has them. The same goes for one from before payments had a start, once one has been started, and for one from before there were stand-ins, once one has been named. One in which a stay claimed its first day refuses to start once two reports have lines on one date.
