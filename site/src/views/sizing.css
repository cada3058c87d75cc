.sizing { display: grid; grid-template-columns: minmax(0, 1fr); gap: 10px; }
.row { --gap: 6px 12px; }
button { font-size: 0.875rem; }
