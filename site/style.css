@import "stet/look";

@palette { color: #b3323a; gray: warm }

:root {
  --cream: #efe2c8;
  --red: #b3323a;
  --gold: #e8a838;
  --teal: #1f7f80;
  --felt: #232838;
}

.table { background: var(--felt) }
