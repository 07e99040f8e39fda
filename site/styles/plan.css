/* The adults' rows, and the inks that they're painted in. */
.plan .line { margin-block: 3px; }

.plan .aside button { font-size: 0.72rem; color: var(--quiet); }

.prompt {
  display: flex;
  flex-wrap: wrap;
  align-items: center;
  justify-content: space-between;
  gap: 0.2rem 1rem;
  margin: 0.9rem 8rem 0.3rem 5.2rem;

  h3 { font-size: 0.85rem; font-weight: 400; color: var(--quiet); }
}

.line:has(.hours) + .prompt { margin-top: 0.1rem; }

.block {
  display: grid;
  place-items: center;
  inset-block: 0;
  container-type: inline-size;
  overflow: hidden;
  border-radius: 5px;
  font-size: 0.78rem;
  font-weight: 600;
  white-space: nowrap;

  > span { max-width: 100%; padding-inline: 2px; overflow: hidden; text-overflow: ellipsis; }
}

@container (width < 2.3rem) {
  .block > span { opacity: 0; }
}

.strip {
  position: relative;
  height: 1.15rem;

  .block { position: absolute; font-size: 0.68rem; }
}

.on-duty { background: var(--adult); color: var(--sky); }
.nobody { border: 1px dashed var(--uncovered); color: var(--uncovered); }
.in-bed { background: color-mix(in srgb, var(--adult, var(--quiet)) 30%, var(--track)); color: var(--adult); }
.away { background: repeating-linear-gradient(135deg, #444a78 0 2px, var(--sky) 2px 7px); }
.only { background: var(--feeding); color: var(--sky); box-shadow: inset 0 -5px var(--adult); }
.blank { color: var(--quiet); font-weight: 400; }

.clash {
  inset-block: 0;
  border: 2px solid var(--uncovered);
  border-radius: 5px;
  background: repeating-linear-gradient(135deg, var(--uncovered) 0 2px, #0e1126cc 2px 6px);
}

.clash-remark { margin: 0 0 0 5.2rem; font-size: 0.78rem; color: var(--warning-text); }

@media (width < 46rem) {
  .prompt, .clash-remark { margin-inline: 0; }
}
