.account { display: block; min-width: 12rem; white-space: normal; overflow-wrap: anywhere }
