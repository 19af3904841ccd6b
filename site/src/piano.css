.piano {
  display: flex;
  direction: ltr;
  overflow-x: auto;
  border-top: 6px solid var(--primary);
  border-radius: 4px;
  isolation: isolate;
}

.piano > div { position: relative; flex: 1 0 2.75rem }

.white, .black {
  display: flex;
  align-items: end;
  justify-content: center;
  padding: 0 0 0.5rem;
  border: 1px solid #b9aea2;
  border-radius: 0 0 5px 5px;
  font-size: 0.75rem;
  touch-action: manipulation;
}

.white { width: 100%; height: 9.5rem; background: #fffdf8; color: #5c534d }
.white:hover { background: #f3e6dc }

.black {
  position: absolute;
  z-index: 1;
  top: 0;
  left: 66%;
  width: 68%;
  min-width: 0;
  height: 5.75rem;
  border-color: #000;
  background: #26201e;
  color: #ded5cb;
}

.black:hover { background: #54403f }
