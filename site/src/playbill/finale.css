.review { text-align: center }
cite { display: block; color: var(--red); font-size: 0.9em }
label { display: flex; align-items: center; gap: 0.6em; font: inherit; white-space: nowrap }
input { flex: 1; min-width: 0; font: inherit }
ul { --portrait-size: 2.1em; display: grid; gap: 0.2em; margin: 0; padding: 0 }
li { display: flex; align-items: center; gap: 0.5em; margin: 0 }
.evidence { display: flex; flex-wrap: wrap; justify-content: center; gap: 0.5em }
.slip { text-align: center }
.go-back { justify-self: center; background: var(--gold) }
