button { min-width: 5.4rem; }
button[aria-pressed="true"] { border-color: var(--lane); background: var(--lane); color: white; }
