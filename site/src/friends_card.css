.friends li { flex-wrap: nowrap }
.friends li > div { min-width: 0; overflow-wrap: anywhere }
