.panel { gap: 6px; padding-top: 2px; }
.panel :global([role="tabpanel"]) { margin: 0; padding: 0; }
.sheet { max-height: 22rem; }
.panel > header { row-gap: 6px; }
.panel :global([role="tablist"]) { flex: 1 1 auto; }
