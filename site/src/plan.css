text { font: 900 30px var(--font-heading); text-anchor: middle }
