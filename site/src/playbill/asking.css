#reply { outline: none }
.questions { display: grid; gap: 0.35em }
.question { flex-wrap: wrap; justify-content: space-between; gap: 0 0.5em; text-align: left }
small { color: var(--red); font-size: 0.85em; font-style: italic }

@media (max-width: 40rem) {
  .questions { grid-template-columns: repeat(3, 1fr) }
  .question { justify-content: center; padding: 0.25em 0.2em; font-size: 0.92em; line-height: 1.15; text-align: center }
}
