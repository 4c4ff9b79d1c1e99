.link-text { max-height: 11rem; background: var(--sheet); font-family: ui-monospace, monospace; font-size: 0.8rem; word-break: break-all }
