.knife { transition: rotate 0.2s cubic-bezier(0.3, 1.4, 0.6, 1) }
.blade { fill: #c9d6e280 }

.swing-area {
  position: absolute;
  translate: -50% -50%;
  border-radius: 42%;
  cursor: grab;
  touch-action: none;
}

.held { cursor: grabbing }
