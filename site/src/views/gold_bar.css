.gold-bar { display: flex; gap: 3px; height: 2.75rem }
.gold-bar:not(:has(span)) { background: var(--secondary); border-radius: 4px }

.gold-bar span {
  display: grid;
  place-items: center;
  min-width: 3px;
  overflow: hidden;
  border-radius: 4px;
  font-weight: 700;
}

@media (prefers-reduced-motion: no-preference) {
  .gold-bar span { transition: width 0.25s }
}

.swatch {
  display: inline-block;
  width: 0.75rem;
  height: 0.75rem;
  margin-inline-end: 0.5rem;
  border-radius: 3px;
}

[data-fate="metal"] {
  background: linear-gradient(160deg, #fbe9a9, #e6b840 45%, #c38f17);
  box-shadow: inset 0 0 0 1px #a97a0d, inset 0 0 0 4px #fff4c955;
}

[data-fate="converted"] { color: #f0fbf5; background: linear-gradient(160deg, #2f8a6c, #175a44) }

[data-fate="outstanding"] {
  background: repeating-linear-gradient(135deg, #e2b33c66 0 2px, transparent 2px 7px);
  border: 1px dashed #b98a17;
}
