@import "stet/look";

@palette { color: #1f4e8c; gray: cool }

:root { --approved: #1a9d57; --refused: #dc4040; --pending: #e9a21b }

/* The frame */
main > .alert { max-width: none }
td .badge { margin-inline: 0 }
hgroup .badge { margin-inline-end: .35rem }
.account { flex-wrap: nowrap; justify-content: space-between }
.account a { display: flex; align-items: center; gap: .5rem; min-width: 0; color: inherit; text-decoration: none }
.lobby { padding-top: 10vh }
.lobby .brand { display: flex; justify-content: center; align-items: center; gap: .5rem; font-size: 1.5rem; font-weight: 650; text-decoration: none }

/* Forms */
.fields { display: grid; grid-template-columns: repeat(auto-fit, minmax(7rem, 1fr)); gap: 1rem; align-items: start }
.password { max-width: 26rem }
.shared-with { display: grid; gap: .35rem }
.shared-with .field-error { color: var(--destructive) }

/* A report's totals */
.totals { display: grid; margin-bottom: 1.75rem }
.totals dt { display: flex; align-items: center; height: 1.4rem }
.bar { display: flex; gap: 2px; height: .6rem; border-radius: 1rem; overflow: hidden; background: var(--muted) }
.bar span { min-width: 3px }
.bar .approved { background: var(--approved) }
.bar .refused { background: var(--refused) }
.bar .pending { background: var(--pending) }

/* A day and its lines */
.day { display: grid; grid-template-columns: 17.5rem minmax(0, 1fr); gap: 0; padding: 0; overflow: hidden; font-variant-numeric: tabular-nums; break-inside: avoid }
.day > div, .day :is(h3, p, ul, li) { margin-block: 0; max-width: none }
.allowance { display: flex; flex-direction: column; gap: .35rem; padding: 1rem 1.25rem; background: var(--muted) }
.allowance h3 { padding-bottom: .25rem }
.allowance p { display: flex; justify-content: space-between; align-items: center; gap: .5rem }
.allowance label { font-weight: inherit }
.allowance .sum { padding-top: .4rem; border-top: 1px solid var(--input); font-weight: 600 }
.spending { display: flex; flex-direction: column; gap: .6rem; padding: 1rem 1.25rem }
.spending > footer { margin-top: auto }
.lines { padding: 0; list-style: none }
.lines > li { display: flex; align-items: center; gap: .25rem .75rem; padding-block: .5rem; border-bottom: 1px solid var(--border); outline: none }
.lines > li:first-child { padding-top: 0 }
.category { display: grid; flex: none; place-items: center; width: 2rem; height: 2rem; border-radius: 50%; background: var(--muted); color: var(--primary-text) }
.what { flex: 1; min-width: 0; overflow-wrap: anywhere }
.what strong { font-weight: 500 }
.detail { display: block; color: var(--muted-foreground) }
.actions { --gap: .35rem }
.actions:empty { display: none }
.amount, .spent strong { min-width: 4.5rem; text-align: end }
.spent { display: flex; flex-wrap: wrap; justify-content: end; align-items: center; gap: .25rem .75rem }
.route { display: flex; gap: .5rem; padding: .6rem .75rem; border-radius: var(--radius); background: color-mix(in srgb, var(--pending) 12%, transparent) }
.route.stuck { background: color-mix(in srgb, var(--refused) 12%, transparent) }
.route svg { flex: none; margin-top: .15rem }
.decision, .why { display: block }
.caution { font-style: italic }

@media (max-width: 60rem) {
  .day { grid-template-columns: minmax(0, 1fr) }
}

@media (max-width: 32rem) {
  .lines > li { flex-wrap: wrap }
  .actions { order: 1; width: 100%; justify-content: end }
}

/* Approvals */
.count { margin-inline-start: auto }
.exceptions { --gap: 2rem }
.exception { display: grid; gap: .75rem }
.claimant { flex-wrap: nowrap }
.claimant h2 { margin: 0; font-size: 1rem }

/* Repayments */
.payment { display: grid; justify-items: start; gap: .35rem; margin-top: .35rem; white-space: normal }
.payment-steps { display: grid; gap: .35rem; white-space: normal }
.payment:empty, .payment-steps:empty { display: none }

/* Nine columns have to fit a laptop. In a narrower window, the buttons stay in view as the rest scrolls. */
@media (min-width: 48rem) {
  .pay-run :is(th, td) { padding-inline: .4rem }
  .pay-run td:nth-child(-n + 3) { min-width: 5.5rem; white-space: normal }
  .pay-run :is(th, td):last-child { position: sticky; inset-inline-end: -10px; z-index: 1; background: var(--row-background, var(--background)) }
  .pay-run thead th:last-child { z-index: 4 }
}

/* The chain */
.chain { align-items: start }
.chain [role=combobox] { width: 100% }
.chain [role=tree] { max-height: 70vh }
.signers { display: flex; flex-wrap: wrap; gap: .75rem; margin: 0; padding: 0; list-style: none }
.signers li { display: flex; align-items: center; gap: .5rem; margin: 0 }
.signers li:not(:last-child)::after { content: "→"; margin-inline-start: .25rem; color: var(--muted-foreground) }
.signers small { display: block; color: var(--muted-foreground) }
.role { text-transform: capitalize }

/* Signing in */
.sign-in { width: 100%; max-width: 24rem; margin-inline: auto }
.signed-out { visibility: hidden }
.sign-in-again { width: 26rem; border: 0; background: none; box-shadow: none }
.sign-in-again[open] { display: grid; gap: 1rem }
.sign-in-again > .row { order: -1 }
.sign-in-again::backdrop { background: var(--background) }
