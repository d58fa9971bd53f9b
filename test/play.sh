#!/bin/sh
# Starts the built server, opens its first screen in Chromium, and saves a picture in tmp/frames.png.
# It fails on a 500, or if the page is blank, or logs or throws an error.
# It's skipped if Chromium doesn't start. To have it fail instead, as in CI, remove --skip-without-chromium.
cd "$(dirname "$0")/.." || exit
# On a busy machine, Chromium is still writing to its profile when that's removed, which fails the
# script. So this takes turns with the scripts that load every core, as turns.py explains.
exec 9<test/turns.lock
if command -v flock >/dev/null; then flock 9; fi
exec node "$STET_ROOT/web/browser/screenshots.mjs" --skip-without-chromium "$PROGRAM" tmp/frames.png
