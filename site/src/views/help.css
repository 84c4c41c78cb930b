.help { --dialog-width: 820px }
h3 { margin: 14px 0 4px; font: 700 1.1rem var(--font-heading) }
p { margin: 0 }
p + p { margin-top: 6px }
.sections { display: grid; grid-template-columns: repeat(auto-fit, minmax(260px, 1fr)); gap: 0 36px }

.colors { padding: 8px 12px; border: 1px solid var(--rule); border-radius: 8px; background: var(--cloth) }
.colors span { font-weight: 700 }
.colors small { color: inherit; font-size: inherit }
