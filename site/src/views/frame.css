.example-notice {
  display: flex;
  flex-wrap: wrap;
  justify-content: space-between;
  align-items: center;
  gap: 0.5rem 1rem;
  padding: 0.5rem 0.5rem 0.5rem 1rem;
  border-radius: 12px;
  background: color-mix(in srgb, var(--primary) 9%, transparent);
}
.example-notice p { margin: 0 }
