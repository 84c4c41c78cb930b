.final-toast { --dialog-width: 720px; text-align: center }
h2 { margin: 0; color: var(--wine); font: 700 2rem var(--font-heading) }
.total { margin: 4px 0 0; color: var(--faded-ink) }

ol {
  display: grid;
  grid-template-columns: repeat(auto-fit, minmax(136px, 1fr));
  gap: 18px 10px;
  margin: 20px 0;
  padding: 0;
  list-style: none;
}

li { display: grid; align-content: start; justify-items: center; gap: 1px }
b { font-family: var(--font-heading) }
small { min-height: 2.5em; color: var(--faded-ink); line-height: 1.25 }
.picture { display: flex; align-items: end; margin-bottom: 4px; --avatar-size: 68px; --dish-size: 44px }
footer { display: flex; flex-wrap: wrap; justify-content: center; gap: 8px }
