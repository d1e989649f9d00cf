#reply { outline: none }

/* The list of tastes shares a line with the heading, since a phone has no line to spare. */
.asking { display: grid; grid-template-columns: 1fr auto; align-items: center; column-gap: 0.5em }
.asking:empty { display: none }
.asking > :global(.guess) { grid-area: 1 / 2; z-index: 1 }
.asking > :global(.step) { grid-area: 1 / 1 / 3 / 3; grid-template: subgrid / subgrid }
.aside { grid-area: 1 / 1 }
.questions { grid-column: 1 / -1; display: grid; gap: 0.35em }
.question { flex-wrap: wrap; justify-content: space-between; gap: 0 0.5em; text-align: left }
small { color: var(--red); font-size: 0.85em; font-style: italic }

@media (max-width: 40rem) {
  .questions { grid-template-columns: repeat(3, 1fr) }
  .question { justify-content: center; padding: 0.25em 0.2em; font-size: 0.92em; line-height: 1.15; text-align: center }
}
