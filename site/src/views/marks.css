.mark { cursor: pointer }

.whole-line {
  display: block;
  flex: 1;
  min-width: 0;
  min-height: 0;
  color: inherit;
  font: inherit;
  text-align: start;
  text-decoration: var(--strike, none);
  white-space: normal;
}

.tag {
  display: flex;
  flex: none;
  align-self: end;
  align-items: center;
  justify-content: center;
  min-width: 26px;
  min-height: 0;
  height: 20px;
  margin-inline-start: 0.35rem;
  padding: 0 0.35rem;
  border: 1px solid color-mix(in srgb, var(--pencil) 35%, transparent);
  border-radius: 5px;
  background: none;
  color: var(--pencil);
  font-size: 0.72rem;
  font-weight: 600;
  line-height: 1;
  white-space: nowrap;
}

.tag.mark:hover { border-color: var(--pencil) }
.hyphen { margin-inline-start: 0.15rem }
.hyphen.yes { font-size: 1.1rem }
.tag :global(svg) { margin: 0 }
.item { align-self: start; margin-inline: 0 0.35rem }
.item:not(.yes) { text-decoration: line-through }
.level { align-self: start; width: auto; cursor: pointer }
.hyphen.yes, .item.yes, .addition.yes, .join:not(.yes) { background: var(--pencil); color: var(--paper) }

/* Nearly every line has a space, so its mark shows only where it's wanted, and is narrow. */
.space { min-width: 18px; margin-inline: 3px -5px; padding: 0 }
:global(.line:not(.lit, :hover, :focus-within)) .space:not(.doubtful, .flipped) { opacity: 0 }

.locked { border-color: transparent; color: var(--muted-foreground) }

.mark.doubtful { box-shadow: 0 0 0 3px var(--highlighter); background: var(--highlighter); color: var(--pencil) }
.tag.flipped { box-shadow: 0 0 0 1px var(--paper), 0 0 0 2px var(--pencil) }
.whole-line.flipped { box-shadow: -4px 0 0 var(--paper), -6px 0 0 var(--pencil); border-radius: 0 }
