text { font: 900 21px var(--font-heading); text-anchor: middle }
