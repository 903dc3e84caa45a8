@import "stet/look";

/* The app is a quiet steel blue, so that amber, red and green stand out. */
@palette { color: #17507a; gray: cool }

:root { --radius: 6px; --hazard: #f6b81c; --night: #10263a }

.grow { flex: 1; min-width: 0 }
.grow > input, .grow > textarea { width: 100% }
main form, .alert { max-width: none }

/* The frame */
.brand svg { color: var(--night); background: var(--hazard); border-radius: 5px; padding: 4px; width: 1.25rem; height: 1.25rem }
.me { display: flex; align-items: center; gap: .5rem; color: inherit; text-decoration: none; line-height: 1.2 }
.me small { display: block }

/* Signing in */
.entrance { display: grid; grid-template-columns: 1fr 1fr; min-height: 100dvh }
.entrance > aside {
  display: grid; align-content: center; gap: 1rem; padding: clamp(1.5rem, 6vw, 5rem);
  color: #dbe6f0; font-size: 1.1rem;
  background:
    repeating-linear-gradient(-45deg, var(--hazard) 0 16px, var(--night) 16px 32px) bottom / 100% 14px no-repeat,
    var(--night);
}
.entrance > aside svg { width: 3rem; height: 3rem; color: var(--hazard) }
.entrance .question { margin: 0; color: #fff; font-size: clamp(1.75rem, 4.5vw, 3.5rem); font-weight: 700; line-height: 1.1 }
.entrance > main { place-self: center; width: min(100%, 27rem); padding: 1.5rem }
.sign-in { width: 100%; max-width: 24rem; margin-inline: auto }
.signed-out { visibility: hidden }
.sign-in-again { width: 26rem; border: 0; background: none; box-shadow: none }
.sign-in-again[open] { display: grid; gap: 1rem }
.sign-in-again > .row { order: -1 }
.sign-in-again::backdrop { background: var(--background) }
fieldset[name=code] { display: contents }

@media (max-width: 48rem) {
  .entrance { grid-template: auto 1fr / 1fr }
  .entrance > aside { padding-bottom: 2.5rem }
  .entrance > main { align-self: start }
}

/* Units and equipment */
.tags { display: inline-flex; flex-wrap: wrap; gap: .3rem }
.tag { padding: .1rem .5rem; border: 1px solid var(--border); border-radius: 4px; background: var(--muted); font-size: .8rem }
.picker { display: grid; gap: .35rem }
.unit-code { min-width: 3rem; padding: .25rem .45rem; border-radius: 4px; background: var(--foreground); color: var(--background); font-size: .75rem; font-weight: 700; letter-spacing: .04em; text-align: center }
.unit-cards { display: grid; grid-template-columns: repeat(auto-fill, minmax(min(100%, 21rem), 1fr)); gap: 1rem }
.unit-card { align-content: start }
.unit-card h2 { font-size: 1.05rem }
.facts { display: grid; grid-template-columns: auto 1fr; gap: .35rem 1rem; align-items: baseline; margin: 0 }
.facts dt { color: var(--muted-foreground); font-weight: 400 }
.facts dd { margin: 0 }

/* Text that people wrote, and the small print around it */
.card p { max-width: none; margin-block: 0 }
.words { white-space: pre-wrap; overflow-wrap: anywhere }
.byline { color: var(--muted-foreground); font-size: .82rem }
.byline.danger { color: light-dark(#b3261e, #ff9a91) }
.eyebrow { margin-bottom: .35rem; color: var(--muted-foreground); font-size: .72rem; font-weight: 700; letter-spacing: .06em; text-transform: uppercase }
.pair { display: grid; grid-template-columns: repeat(auto-fill, minmax(max(13rem, 40%), 1fr)); gap: 1rem; align-items: start }

/* A lesson */
.lesson-code { color: var(--muted-foreground); font-size: .82rem; font-weight: 700; white-space: nowrap }
.severity { padding: .1rem .45rem; border-radius: 3px; background: var(--muted); font-size: .7rem; font-weight: 700; white-space: nowrap }
.severity-serious { background: var(--hazard); color: var(--night) }
.severity-fatal { background: #b3261e; color: #fff }
.bulletin {
  padding-top: 2rem;
  background:
    repeating-linear-gradient(-45deg, var(--hazard) 0 12px, var(--night) 12px 24px) top / 100% 8px no-repeat,
    var(--card);
}
.bulletin h1 { overflow-wrap: anywhere }
.bulletin .words, .wording .words { font-size: 1rem; line-height: 1.55 }
.advice { padding: .85rem 1rem; border-radius: var(--radius); background: color-mix(in srgb, var(--hazard) 14%, var(--card)) }
.tools { --gap: .25rem }

/* A main column with a narrower one beside it */
.with-aside { display: grid; grid-template-columns: minmax(0, 1fr) 23rem; gap: 1.5rem; align-items: start }
.with-aside > .sticky { position: sticky; top: 5rem }
.with-aside > aside h2 { font-size: 1rem }
.section-title { margin-top: 1rem }
.plain-list { display: grid; gap: .6rem; margin: 0; padding: 0; list-style: none }
.plain-list:empty { display: none }
.plain-list li { display: flex; align-items: center; gap: .5rem }

@media (max-width: 60rem) {
  .with-aside { grid-template-columns: minmax(0, 1fr) }
}

/* Standings and stages each set a tone, which pills and bars are drawn in. */
.standing-changed, .standing-verified, .standing-endorsed, .standing-not_equipped, .stage-complete, .review-endorsed, .review-accepted { --tone: light-dark(#17683a, #6fd49a) }
.standing-awaiting, .standing-to_be_checked { --tone: light-dark(#835200, #f6c453); --fill: var(--hazard) }
.standing-challenged, .standing-sent_back, .stage-overdue, .review-challenged, .review-sent_back { --tone: light-dark(#b3261e, #ff9a91) }
.standing-unanswered { --tone: var(--muted-foreground); --fill: var(--border) }
.standing-plan_agreed, .stage-open { --tone: var(--primary-text) }
.pill {
  display: inline-flex; align-items: center; gap: .3rem; padding: .15rem .55rem; border-radius: 1rem;
  color: var(--tone, var(--muted-foreground));
  background: color-mix(in srgb, var(--fill, currentColor) 15%, var(--card));
  font-size: .75rem; font-weight: 600; white-space: nowrap;
}
.pill svg { width: .85rem; height: .85rem }
.bar { display: flex; gap: 3px }
.bar span { flex: 1; height: .5rem; border-radius: 2px; background: var(--fill, var(--tone)) }

/* A unit's reply */
.reply { scroll-margin-top: 4.5rem }
.reply.own { border-color: var(--primary-text) }
.reply > .row > .grow { min-width: 11rem }
.reply h3 { margin: 0; font-size: 1rem }
.reply h3 .muted { font-weight: 400 }
.card .words + .byline, .plan + .byline { margin-top: .35rem }
.reply blockquote { margin: 0; padding: .75rem 1rem; border-radius: var(--radius); background: var(--muted); color: inherit; font-size: 1rem }
.replaced { color: var(--muted-foreground) }
.plan { margin-top: .6rem }
.plan dd { min-width: 0 }
.choices { display: grid; grid-template-columns: repeat(auto-fit, minmax(min(100%, 13rem), 1fr)); gap: .5rem }
.choices label { padding: .75rem; border: 1px solid var(--input); border-radius: var(--radius); cursor: pointer }
.choices label:has(:checked) { border-color: var(--primary-text); background: var(--accent) }
.review { padding: .6rem .85rem; border-radius: var(--radius); background: color-mix(in srgb, var(--tone) 9%, var(--card)) }
.review strong { margin-inline-end: .6rem; color: var(--tone) }
time { white-space: nowrap }
.review.lapsed { --tone: var(--muted-foreground) }
.unit-edit { padding-inline-start: .85rem; border-inline-start: 3px solid var(--hazard); font-size: .88rem }
.history { padding-block: 0; border: 0 }
.history summary { width: fit-content; padding-block: 0; color: var(--muted-foreground); font-size: .88rem }
.history > .stack { margin-top: .75rem; padding-inline-start: 1rem; border-inline-start: 2px solid var(--border) }

/* A crew's comments */
.crew { --gap: .75rem; padding-top: 1rem; border-top: 1px solid var(--border) }
.crew .eyebrow { margin: 0 }
.comment { display: flex; align-items: start; gap: .7rem }
.comment .byline { display: flex; flex-wrap: wrap; align-items: baseline; gap: 0 .5rem }
.comment .words { width: fit-content }
.comment strong { color: var(--foreground) }
.comment-form { --gap: .5rem; align-items: start }
.comment-form .grow { min-width: 14rem }
.comment-form textarea { min-height: 0 }

/* The board */
.stats { margin-bottom: 1.75rem }
.board-bar [role=tablist] { flex: 9 0 auto }
.board-bar input { flex: 1 1 13rem }
.lesson-row { --gap: .6rem; position: relative }
.lesson-row:hover { border-color: var(--primary-text) }
.lesson-row > :first-child { align-items: baseline }
.lesson-row h2 { min-width: 12rem; font-size: 1.05rem; overflow-wrap: anywhere }
.lesson-row h2 a { color: inherit; text-decoration: none }
.lesson-row h2 a::after { content: ""; position: absolute; inset: 0 }
.lamps { position: relative; display: flex; flex-wrap: wrap; gap: 4px; margin-top: .25rem }
.lamp {
  display: inline-flex; align-items: center; justify-content: center; gap: .3rem; min-width: 4.1rem; padding: .35rem .5rem;
  border: 1px solid color-mix(in srgb, var(--fill, var(--tone)) 45%, transparent); border-radius: 4px;
  color: var(--tone); background: color-mix(in srgb, var(--fill, var(--tone)) 14%, var(--card));
  font-size: .72rem; font-weight: 700; cursor: default;
}
.lamp svg { width: .85rem; height: .85rem }
.lamp.standing-unanswered { border: 1px dashed var(--input) }
.lamp-key { gap: .35rem .9rem }
.lamp-key .pill { padding: 0; background: none; font-weight: 400 }

/* The cards beside the board. On a phone, what's waiting for the reader comes before the lessons. */
.links { display: grid; margin: -.5rem; padding: 0; list-style: none }
.links a { display: flex; flex-wrap: wrap; align-items: center; justify-content: space-between; gap: .1rem .5rem; padding: .5rem; border-radius: var(--radius); text-decoration: none; overflow-wrap: anywhere }
.links a:hover { background: var(--accent) }
.links small { flex-basis: 100%; color: var(--muted-foreground) }

@media (max-width: 60rem) {
  .beside-board { display: contents }
  .to-do { order: -1 }
  .stats { grid-template-columns: repeat(4, 1fr); gap: .75rem }
  .stats dt { min-height: 2lh; font-size: .8rem }
}

.excerpt { display: -webkit-box; flex: 1; overflow: hidden; color: var(--foreground); -webkit-box-orient: vertical; -webkit-line-clamp: 3 }

/* On the Actions page, a long title or name mustn't push the dates out of sight. */
td.wraps { min-width: 10rem; white-space: normal; overflow-wrap: anywhere }

/* On paper, a lesson is a sheet for a toolbox talk. */
@media print {
  .shell > header > .row, .tools, .crew, .history, .barred { display: none }
  .reply, .progress { break-inside: avoid }
  .bulletin, .severity, .unit-code, .bar { print-color-adjust: exact }
}
