strong { color: var(--tone, var(--trace)) }
#statistics :global(:is(th, td)) { padding-block: 2px }
#frequency { margin-right: auto }
#frequency b { color: var(--foreground); font-weight: 500 }

/* A phone has no room for the standard deviation. */
@media (max-width: 520px) {
  #statistics :global(:is(th, td)) { padding-inline: 4px; font-size: 0.78rem }
  #statistics :global(:is(th, td):last-child) { display: none }
}
