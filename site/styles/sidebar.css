.sidebar { display: grid; gap: 0.5rem; align-content: start }
.sidebar details { padding: 0 0.8rem; border: 1px solid var(--rule); border-radius: 14px; background: white }
.sidebar summary { padding-block: 0.55rem; font-weight: 700 }

.fields { display: grid; grid-template-columns: repeat(2, minmax(0, 1fr)); gap: 0.55rem; margin: 0; padding-bottom: 0.8rem }
.fields > p { grid-column: 1 / -1; margin: 0; color: var(--muted-foreground); font-size: 0.78rem }
.fields label { row-gap: 0.2rem; font-size: 0.8rem }
.fields .input input { width: 100%; min-width: 0; font-weight: 600 }
.fields select { width: 100% }

.starter { justify-content: start; gap: 0.45rem; height: auto; padding: 0.3rem; font-size: 0.8rem; line-height: 1.15; text-align: left; white-space: normal }
.starter[aria-pressed="true"] { box-shadow: inset 0 0 0 2px var(--housing); background: #e3f7f3; color: var(--ink) }
.starter .drawing { flex: none; width: 2.75rem; height: auto; border-radius: 6px }
