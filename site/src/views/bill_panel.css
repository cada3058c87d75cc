.savings, .charges { display: grid; grid-template-columns: minmax(0, 1fr); gap: 6px; }
p { margin: 0; }

.tables { display: grid; grid-template-columns: minmax(0, 1fr); gap: 20px 40px; align-items: start; }

@media (width >= 1000px) { .tables { grid-template-columns: minmax(0, 4fr) minmax(0, 3fr); } }
