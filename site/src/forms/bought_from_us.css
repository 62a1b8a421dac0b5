.name { min-width: 0; white-space: normal; overflow-wrap: anywhere }
small { flex: none; margin-inline-start: auto; white-space: nowrap }
