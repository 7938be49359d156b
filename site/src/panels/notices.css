.suspect-notice { margin: 0; overflow-wrap: anywhere }
