header { --gap: 8px 14px; }
.savings, .charges { display: grid; grid-template-columns: minmax(0, 1fr); gap: 6px; }
p { margin: 0; }

.tables { display: grid; grid-template-columns: minmax(0, 1fr); gap: 20px 40px; align-items: start; }

@media (width >= 1400px) { .tables { grid-template-columns: minmax(0, 3fr) minmax(0, 2fr); } }
