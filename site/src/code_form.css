input { font: 600 1.2rem ui-monospace, Menlo, Consolas, monospace; letter-spacing: 0.1em; text-transform: uppercase }
input, button { height: 2.75rem }
