.merged-note { margin-block: 0.3em; font-size: 0.85em; overflow-wrap: anywhere }
