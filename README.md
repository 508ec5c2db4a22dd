# Per Diem

A web app for travel expenses, written in Stet. Employees list what they spent on each day of a trip, and tick the meals that were provided. A day within its allowance is approved at once. Any other goes to the nearest manager who can sign for it, who accepts or reduces each line. The employee sees what will be repaid and why, and finance records the repayment. NOTES.md has the rules and the open questions.

## Starting it

    ADMIN_EMAIL=you@example.com ADMIN_PASSWORD='a long password' stet run --watch

That needs Node 22.15 or later. Open http://127.0.0.1:8081 and sign in. Set the rates under Allowance, invite colleagues under People, and give them bosses and limits under Chain. People join only by invitation, and with no mail settings each invitation's link is printed. Any admin can demote or disable another.

## What's proved

About the sums (src/report.stet, share/allowance.stet):
- Approved, refused and pending amounts add up to the claim, and none is negative, for every line, day and report.
- An allowance is the daily rate less each provided meal's deduction, and never below zero. That each day is given its own rates and meals is only tested.
- A day within its allowance is approved in full. Any other gets exactly what managers approved.

About the chain (src/routing.stet):
- A day's approver is the nearest person up the chain whose limit covers the day, who hasn't left, and who isn't the claimant or listed at one of its meals. There's none only if nobody qualifies.

About every mutation (src/state.stet, src/report_rules.stet). These are also checked on each write:
- Only a day's approver decides its lines, nobody decides their own claim, and a decision is final.
- Only its owner submits a report, takes it back or changes what it claims, and they can only change a draft.
- Only finance changes the rates or the chain, and no new boss puts someone above themselves.
- Only finance records a repayment, once, and only when nothing is pending.

Those say what can't happen. That a fair request succeeds, and saves the amount that was typed, is only tested.

## What's only checked or tested

- Checked on each write: a manager never approves more than a line claims, a reduction has a reason, and nobody claims a day twice.
- Who sees what. The compiler checks that only the rules and three functions in src/access.stet can open a saved report, besides its indexes. Tests compare what outsiders are sent with and without a secret.
- The screens, receipts, mail and spreadsheet, and what happens with stale screens, races, lost replies and crashes.

The app takes people's word for which meals were provided and who shared them. It also trusts finance, who could invite a second account of their own and make it their boss.

    stet prove --thorough
    stet test --thorough --scripts    # also needs Chromium and Python 3

## Stet's parts

The page uses the look, data_table, tree_view, uploads, icons, dialog, toasts, tabs, menus and combobox. It leaves out:
- data_table for a day's lines, which have no columns to sort, and carry notes and buttons of their own.
- tree_view's `movable`, since a slip of the mouse would reroute claims. A boss is chosen in a form and saved.

## Putting it online
Stet's pages are experimental, and `stet doc KNOWN.pages` lists their known bugs.

For a hosting service, run `stet release --verify --target x86_64-linux-gnu` and then `stet deploy docker`, which adds a Dockerfile and out/backup. Ship everything in out/, and give it these settings. `stet doc DEPLOY BACKUPS` has the rest.
- HOST=0.0.0.0 serves other machines, and PORT is 8080 by default. HOSTS lists the names that people call it by, separated by commas, such as notes.example.com or a router's nas.lan or nas.fritz.box. The server refuses any other, apart from an address or a local name such as localhost.
- STET_BEHIND_PROXY=https says that a proxy in front of it handles TLS. With no proxy, as on a local network, set it to `none`. Passwords and cookies then travel unencrypted.
- DATA is the folder that it saves in, which has to be on a disk that lasts. After the first start, set DATA_THERE=1, so that it won't start empty if that disk is missing. Back it up with `out/backup --from FOLDER --to NEW_FOLDER`, and never with cp.
- ADMIN_EMAIL and ADMIN_PASSWORD add an admin. Use an address that's yours, since its mail can reset the password. If no admin can sign in, a new address adds another.
- SMTP is the mail relay's HOST:PORT, and SMTP_LOGIN is user:password@HOST if it needs a login. MAIL_FROM is the sender's address, and SITE_URL is where a mail's links lead.
