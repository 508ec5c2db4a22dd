@import "stet/look";

@palette { color: #1f4e8c; gray: cool }

/* The frame */
.account { flex-wrap: nowrap; justify-content: space-between }
.account a { display: flex; align-items: center; gap: .5rem; min-width: 0; color: inherit; text-decoration: none }
.lobby { padding-top: 10vh }
.lobby .brand { display: flex; justify-content: center; align-items: center; gap: .5rem; font-size: 1.5rem; font-weight: 650; text-decoration: none }

/* Forms */
.fields { display: grid; grid-template-columns: repeat(auto-fit, minmax(7rem, 1fr)); gap: 1rem; align-items: start }

/* The chain */
.chain { align-items: start }
.chain [role=tree] { max-height: 70vh }
.signers { display: flex; flex-wrap: wrap; gap: .75rem; margin: 0; padding: 0; list-style: none }
.signers li { display: flex; align-items: center; gap: .5rem; margin: 0 }
.signers li:not(:last-child)::after { content: "→"; margin-inline-start: .25rem; color: var(--muted-foreground) }
.signers small { display: block; color: var(--muted-foreground) }

/* Signing in */
.sign-in { width: 100%; max-width: 24rem; margin-inline: auto }
.signed-out { visibility: hidden }
.sign-in-again { width: 26rem; border: 0; background: none; box-shadow: none }
.sign-in-again[open] { display: grid; gap: 1rem }
.sign-in-again > .row { order: -1 }
.sign-in-again::backdrop { background: var(--background) }
fieldset[name=code] { display: contents }
