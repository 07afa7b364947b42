/* --unit is how long a sixteenth of an inch is on the screen. */
.top, .sawn, .kept { width: calc(var(--length) * var(--unit)); height: calc(var(--width) * var(--unit)) }
.bench, .planks { container-type: inline-size; print-color-adjust: exact }

/* Each plank shows a different part of the same grain. */
.grain { background: var(--wood) url(./grain.svg) calc(var(--number) * -90px) calc(var(--number) * -70px) }

/* Tops of up to 10 feet by 4 share one scale, so that their sizes can be compared. */
.bench { display: grid; place-items: center; height: 9rem; margin-bottom: 0.5rem; border-radius: var(--radius); background: var(--muted) }
.top {
  --unit: min(90cqw / max(var(--length), 1920), 7rem / max(var(--width), 768));
  display: flex;
  flex-direction: column;
  overflow: hidden;
  border-radius: 3px;
  box-shadow: 0 3px 8px rgb(0 0 0 / 30%);
}
.top > .grain { background-size: 600px }
.top > .grain + .grain { box-shadow: inset 0 1px rgb(0 0 0 / 40%) }
.top.wanted { border: 2px dashed color-mix(in srgb, var(--wood) 70%, var(--foreground)); background: color-mix(in srgb, var(--wood) 20%, transparent); box-shadow: none }

figure { margin: 0 }
.planks { display: grid; gap: 3px; margin-bottom: 0.5rem }
.sawn {
  --unit: min(100cqw / var(--longest), 18rem / var(--across));
  --stripe: color-mix(in srgb, var(--wood) 75%, transparent);
  background: repeating-linear-gradient(-45deg, var(--stripe) 0 1.5px, transparent 0 6px)
    color-mix(in srgb, var(--wood) 20%, transparent);
}
.kept { position: relative; top: calc(var(--trim) * var(--unit)); display: flex; align-items: safe center }
.kept span { margin-inline-start: 0.5rem; padding: 0 0.4rem; border-radius: 3px; background: rgb(0 0 0 / 55%); color: white; font-size: 0.75rem; line-height: 1.4 }
