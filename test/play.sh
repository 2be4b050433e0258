#!/bin/sh
# Starts the built server, opens its first screen in Chromium, and saves a picture in tmp/frames.png.
# It fails on a 500, or if the page is blank, or logs or throws an error.
# It's skipped if Chromium doesn't start. To have it fail instead, as in CI, remove --skip-without-chromium.
cd "$(dirname "$0")/.." || exit

# Chromium's helpers may still be writing to its profile when the command below deletes that, which
# failed about one run in five. So Chromium is given another, in the test's temporary folder.
if chromium=$(command -v chromium); then
  own=$(mktemp -d) || exit
  printf '#!/bin/sh\nexec "%s" "$@" --user-data-dir="%s/profile"\n' "$chromium" "$own" > "$own/chromium"
  chmod +x "$own/chromium"
  PATH="$own:$PATH"
fi

exec node "$STET_ROOT/web/browser/screenshots.mjs" --skip-without-chromium "$PROGRAM" tmp/frames.png
