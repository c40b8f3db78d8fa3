.chain { margin: 0 0 0 0.4rem; padding: 0; border-left: 2px solid var(--network); list-style: none }

.chain li {
  position: relative;
  display: flex;
  flex-wrap: wrap;
  align-items: center;
  justify-content: space-between;
  margin: 0;
  padding: 0.2rem 0 0.2rem 1rem;
  border-radius: 10px;
  font-size: 0.95rem;
  transition: all 0.4s;
}

.chain li::before {
  content: "";
  position: absolute;
  top: calc(50% - 6px);
  left: -7px;
  width: 12px;
  height: 12px;
  border-radius: 50%;
  background: var(--ring);
}

.chain li.broken {
  margin: 0.3rem 0 0.3rem 1.5rem;
  padding: 0.45rem 0.75rem 0.45rem 1rem;
  background: var(--warning-soft);
}

.chain li.broken::before { background: var(--warning-mark) }

.broken::after {
  content: "";
  position: absolute;
  top: calc(50% - 1px);
  left: -1.5rem;
  width: 1.1rem;
  border-top: 2px dashed var(--warning-mark);
}

.broken .name { font-weight: 700 }
.broken small { flex-basis: 100%; color: var(--warning) }

.stages { display: flex; gap: 3px }
.stages i { width: 1rem; height: 0.45rem; border: 1px solid var(--warning-mark); border-radius: 3px }
.stages .reached { background: var(--warning-mark) }

@media (forced-colors: active) {
  .chain li::before, .stages .reached { background: CanvasText }
  .chain li.broken { border: 1px solid CanvasText }
  .chain li.broken::before { background: Highlight }
}
