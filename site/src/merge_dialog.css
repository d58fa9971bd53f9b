.merging { width: 40rem; overflow-wrap: anywhere }
.merging h2 { margin: 0 }
.merging :global([role=option]) { white-space: normal }
#merge-detail { display: grid; grid-template-columns: minmax(0, 1fr) }
