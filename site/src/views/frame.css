.shell > header { padding-inline: max(1rem, min(2.5rem, 4vw), (100% - 77rem) / 2); flex-wrap: nowrap }
.shell > header .row { flex: none; gap: 0.25rem }

.example-notice {
  display: flex;
  flex-wrap: wrap;
  justify-content: space-between;
  align-items: center;
  gap: 0.5rem 1rem;
  padding: 0.5rem 0.5rem 0.5rem 1rem;
  border-radius: 12px;
  background: color-mix(in srgb, var(--primary) 9%, transparent);
}
.example-notice p { margin: 0; max-width: none }
.example-notice button { background: var(--sheet) }

@media (max-width: 40rem) {
  .brand { font-size: 0.8rem; line-height: 1.15; white-space: normal }
  .shell > header .row { gap: 0; --spacing: 3.5px }
}
