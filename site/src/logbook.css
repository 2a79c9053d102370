.logbook { grid-area: nights; display: flex; flex-wrap: wrap; align-content: start; gap: 8px }

ol { display: grid; flex: 99 1 344px; grid-template-columns: repeat(auto-fit, minmax(64px, 1fr)); gap: 6px; margin: 0; padding: 0 }

li {
  display: grid;
  align-items: center;
  height: 44px;
  margin: 0;
  border: 1px dashed var(--line);
  border-radius: 10px;
  text-align: center;
  line-height: 1.2;
}

li:has(b) { border-style: solid }
li[aria-current] { border: 1px solid var(--amber) }
li.open { box-shadow: 0 0 0 2px var(--amber) }
li button { display: grid; place-content: center; gap: 0; height: 100%; min-height: 0; padding: 0; border-radius: 9px; text-align: center; line-height: inherit }
li small { color: var(--soft); font-size: 0.75rem }
li b { display: flex; align-items: center; gap: 3px; font-size: 0.85rem; white-space: nowrap }

svg { width: 14px; fill: none; stroke: var(--amber); stroke-width: 2; stroke-linecap: round }
button { flex: 1 1 auto; height: 44px }

footer { display: flex; flex-basis: 100%; flex-wrap: wrap; gap: 8px }
p { flex: 99 1 240px; min-height: 2.8em; color: #d5dcf2; line-height: 1.4 }
p.hint { color: var(--amber) }
