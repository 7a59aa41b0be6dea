.question { --gap: 0.6rem }

button {
  display: grid;
  justify-content: stretch;
  justify-items: start;
  gap: 0.1rem;
  width: 100%;
  height: auto;
  padding: 0.6rem 0.9rem;
  text-align: start;
  white-space: normal;
}

small { color: inherit; font-size: 0.85rem; font-weight: 400; opacity: 0.85 }
