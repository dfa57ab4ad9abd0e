#!/bin/sh
# Starts the built server, opens its first screen in Chromium, and saves a picture in tmp/frames.png.
# It fails on a 500, or if the page is blank, or logs or throws an error.
# It's skipped if Chromium doesn't start. To have it fail instead, as in CI, remove --skip-without-chromium.
cd "$(dirname "$0")/.." || exit

# Chromium's network service is usually a process of its own, which can outlive the browser and write
# to the profile as that's being removed. So this puts a Chromium that has no such process on PATH.
if real=$(command -v chromium); then
  mkdir -p tmp/browser
  printf '#!/bin/sh\nexec "%s" --enable-features=NetworkServiceInProcess2 "$@"\n' "$real" >tmp/browser/chromium
  chmod +x tmp/browser/chromium
  PATH="$PWD/tmp/browser:$PATH"
fi

exec node "$STET_ROOT/web/browser/screenshots.mjs" --skip-without-chromium "$PROGRAM" tmp/frames.png
