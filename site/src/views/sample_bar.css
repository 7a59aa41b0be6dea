aside {
  display: flex;
  flex-wrap: wrap;
  align-items: center;
  gap: 0.5rem 1.5rem;
  padding: 0.6rem 0.75rem 0.65rem 1rem;
  border-radius: 1rem;
  background: #27304f;
  color: #fdf6e7;
}

p { display: grid; flex: 99 1 22rem; gap: 0.1rem; margin: 0; font-size: 0.95rem; line-height: 1.3 }
b { color: #ffd27a; font-size: 0.72rem; letter-spacing: 0.06em; text-transform: uppercase }
div { display: flex; flex: 1 0 auto; gap: 0.5rem }

button { flex: 1 1 auto; min-height: 2.5rem; background: #ffffff1f; color: inherit }
button:hover { background: #ffffff33 }
button:focus-visible { outline-color: #ffd27a }
button.onward { background: #ffd27a; color: #231a06; font-weight: 700 }
button.onward:hover { background: #ffdf9e }
