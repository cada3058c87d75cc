.savings, .charges { display: grid; grid-template-columns: minmax(0, 1fr); gap: 6px; }
p { margin: 0; }
