.panel { gap: 6px; padding-top: 2px; }
.panel :global([role="tabpanel"]) { margin: 0; padding: 0; }
.sheet { max-height: 22rem; }
