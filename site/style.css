@import "stet/look";

@palette { color: #b4451f; gray: warm }

:root {
  --radius: 10px;
  --font-heading: ui-rounded, "Trebuchet MS", system-ui, sans-serif;
  background: light-dark(#faf3e4, #1e1814);
}

body { background: none }

.page { max-width: 1560px; margin-inline: auto; padding: 0 20px 20px }

.page > header {
  display: flex;
  align-items: center;
  gap: 8px;
  min-height: 64px;
}

.page h1 { margin: 0 auto 0 0; font-size: 1.5rem; font-weight: 800 }

/* The picture is as large as it can be while all of it fits in the window. */
.table {
  display: grid;
  grid-template-columns: minmax(0, max(480px, (100dvh - 84px) * 1.5)) 340px;
  justify-content: center;
  align-items: start;
  gap: 20px;
}

.counter { display: grid; overflow: hidden; border-radius: 12px }
.counter canvas { grid-area: 1 / 1; width: 100% }

.notice { display: grid; place-content: center; justify-items: center; gap: 16px; min-height: 60dvh }
