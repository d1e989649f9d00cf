#reply { outline: none }
.question { flex-wrap: wrap; justify-content: space-between; gap: 0 0.5em; text-align: left }
small { color: var(--red); font-size: 0.85em; font-style: italic }
