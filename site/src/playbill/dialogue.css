ol { display: grid; gap: 0.4em; margin: 0; padding: 0; list-style: none }
li { margin: 0; animation: speak 0.3s backwards }
b { font: 700 0.8em var(--font-heading); text-transform: uppercase }

.yours {
  margin-left: 2em;
  padding: 0.4em 0.8em;
  border-radius: 0.9em 0.2em 0.9em 0.9em;
  background: var(--dark-red);
  color: var(--paper);
}

@keyframes speak { from { opacity: 0; translate: 0 0.5em } }
