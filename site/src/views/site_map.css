.map {
  flex: none;
  border: 1px solid var(--line);
  border-radius: 8px;
  background: #0c1628;
  overflow: hidden;
}

.band { position: relative; height: 25px }

button {
  position: absolute;
  display: grid;
  place-content: center;
  width: 24px;
  height: 24px;
  min-height: 0;
  padding: 0;
  translate: -50%;
  border-radius: 50%;
  background: none;
}

button::before {
  content: "";
  width: 8px;
  height: 8px;
  border: 1.5px solid #c3cfe4;
  border-radius: 50%;
  box-sizing: border-box;
}

.built::before {
  width: 10px;
  height: 10px;
  border-color: var(--space);
  border-radius: 2px;
  background: #7f93b8;
}

.making::before { background: var(--sunlight) }
.settled::before { width: 14px; height: 14px; border-radius: 50%; background: var(--hearth) }
.cold::before { background: var(--alarm) }
button:hover { box-shadow: inset 0 0 0 1.5px #fff7 }
button[aria-pressed="true"] { box-shadow: inset 0 0 0 1.5px #fff }

.gauge { position: absolute; top: 20px; left: 0; width: 24px; background: #fff3 }
.ice { display: block; height: 3px; background: var(--ice) }

b {
  width: 12px;
  border-radius: 3px;
  background: #fff;
  color: var(--space);
  font: 700 11px/12px var(--font-sans);
  text-align: center;
}

button b { position: absolute; top: 6px; left: -8px }

.legend {
  display: flex;
  justify-content: space-evenly;
  margin: 0;
  max-width: none;
  border-top: 1px solid var(--line);
  color: var(--muted-foreground);
  font-size: 0.7rem;
  line-height: 20px;
}

.legend span { display: flex; align-items: center; gap: 0.3rem }
.legend .ice { width: 16px }
