.sizing { display: grid; grid-template-columns: minmax(0, 1fr); gap: 10px; }
button { font-size: 0.875rem; }
