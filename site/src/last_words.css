h2 { margin-top: 1rem }
figure { margin: 0; padding: 1.125rem; border-radius: calc(2 * var(--radius)); background: var(--regret-tint); overflow-wrap: anywhere }
q { font: italic 1.25rem / 1.3 var(--font-heading) }
figcaption { margin-top: 0.5rem; color: var(--regret); font-size: 0.875rem }
