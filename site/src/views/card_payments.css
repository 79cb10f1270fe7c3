p { min-width: 0; margin: 0; overflow-wrap: anywhere; }
