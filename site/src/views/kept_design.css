.keep { --gap: 6px; outline: none; }
button, p { margin: 0; font-size: 0.875rem; }
