.swing-area {
  position: absolute;
  border-radius: 42%;
  cursor: grab;
  touch-action: none;
}

.held { cursor: grabbing }
