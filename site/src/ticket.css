.ticket {
  display: grid;
  flex: 1;
  gap: 0.5rem;
  align-content: start;
  padding: 0.8rem 1rem 1.2rem;
  border-radius: 4px 4px 0 0;
  background: #f8f0dd;
  color: #3a2a1c;
  font-size: 0.94rem;
  line-height: 1.35;

  /* The bottom edge is torn off in a zigzag. */
  mask: conic-gradient(from -45deg at bottom, #000 90deg, transparent 0) 50% / 14px 100%;
}

.body { display: grid; gap: 0.55rem }
p, h2 { margin: 0 }
h2 { font-size: 1.45rem; line-height: 1.15 }

.heading {
  padding-bottom: 0.4rem;
  border-bottom: 1px dashed #b5a381;
  color: #7a6545;
  font-size: 0.75rem;
  letter-spacing: 0.09em;
  text-transform: uppercase;
}

.remark { color: #8c2f27; font: italic 1.1rem / 1.2 var(--font-heading) }
.hint { justify-self: start; color: #8c2f27; text-decoration: underline }
.goals { margin: 0; padding: 0; list-style: none; color: #6f5c40 }
.goals li { margin: 0 }
.goals li::before { content: "☆" / ""; display: inline-block; margin-right: 0.4rem; font-size: 1.15rem; line-height: 1.1 }
.goals .earned { color: #3a2a1c }
.goals .earned::before { content: "★" / ""; color: #d18f0c }

@media (prefers-reduced-motion: no-preference) {
  .earned::before { animation: stamp 0.35s backwards }
  .earned:nth-child(2)::before { animation-delay: 0.15s }
  .earned:nth-child(3)::before { animation-delay: 0.3s }
}

@keyframes stamp {
  from { transform: scale(3); opacity: 0 }
}

.worth { font-weight: 600 }
.bill { display: block; margin: 0; font-variant-numeric: tabular-nums }
.bill div { display: flex; gap: 0.5rem; justify-content: space-between }
.bill dt, .bill dd { margin: 0; color: inherit; font-size: inherit }
.bill .sum { margin-top: 0.2rem; padding-top: 0.2rem; border-top: 1px dashed #b5a381; font-weight: 700 }
