.advice { display: grid; gap: 0.6rem; justify-items: start; }
.advice p { margin: 0; font-style: italic; line-height: 1.3; }
.next { color: var(--gold); outline: none; }
