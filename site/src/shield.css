/* A finger's second tap can land further from its first than a mouse's does. */
.shield { position: fixed; z-index: 1; padding: 48px; translate: -50% -50%; touch-action: none }
.shield.small { padding: 12px }
