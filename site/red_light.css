/* Every color on the page, in red. The choice on <html> counts until the layout has made its own. */
:root[data-light=red]:not(:has([data-light=white])), :root:has([data-light=red]) {
  --bright: #ff4a38;
  --dim: #200403;

  --background: #000;
  --sidebar: #000;
  --card: #0c0101;
  --popover: #120202;
  --border: #3d0a06;
  --input: #c02a1c;
  --muted-foreground: #f23a28;
  --primary-foreground: #000;
  --destructive-foreground: #000;
  --ring-foreground: #000;
  --input-foreground: #000;

  --muted: var(--dim); --secondary: var(--dim); --accent: var(--dim); --selected: var(--dim);
  --destructive-soft: var(--dim); --success-soft: var(--dim); --warning-soft: var(--dim);
  --tint-1: var(--dim); --tint-2: var(--dim); --tint-3: var(--dim);
  --tint-4: var(--dim); --tint-5: var(--dim); --tint-6: var(--dim);

  --foreground: var(--bright); --starlight: var(--bright); --ring: var(--bright);
  --primary: var(--bright); --primary-hover: var(--bright); --primary-text: var(--bright);
  --destructive: var(--bright); --destructive-fill: var(--bright); --destructive-hover: var(--bright);
  --success: var(--bright); --success-mark: var(--bright);
  --warning: var(--bright); --warning-mark: var(--bright);
  --ink-1: var(--bright); --ink-2: var(--bright); --ink-3: var(--bright);
  --ink-4: var(--bright); --ink-5: var(--bright); --ink-6: var(--bright);

  body { background: #000 }
}
