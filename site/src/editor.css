.editor { align-items: start; padding: 3px 3px 1rem; overflow-y: auto }

textarea {
  height: clamp(9rem, 42dvh, 30rem);
  max-height: none;
  field-sizing: fixed;
  font-family: var(--font-mono);
}

.refusal { display: grid; grid-template-columns: minmax(0, 1fr); gap: 0.4rem }
.refusal > * { max-height: 8rem; margin: 0; overflow-y: auto; overflow-wrap: anywhere }
.refusal:focus { outline: none }
blockquote { color: inherit; font-family: var(--font-mono); white-space: pre-wrap }
