#!/bin/sh
# Starts the built server, opens its first screen in Chromium, and saves a picture in tmp/frames.png.
# It fails on a 500, or if the page is blank, or logs or throws an error.
# It's skipped if Chromium doesn't start. To have it fail instead, as in CI, remove --skip-without-chromium.

# screenshots.mjs deletes Chromium's profile while its helpers may still be writing there, which
# fails a good run with ENOTEMPTY. So this gives Chromium another temporary folder in its place.
if browser=$(command -v "${CHROME:-${CHROME_PATH:-chromium}}"); then
  folder=$(mktemp -d)
  cat > "$folder/browser" <<END
#!/bin/sh
for argument; do
  shift
  case \$argument in --user-data-dir=*) argument="--user-data-dir=$folder/profile" ;; esac
  set -- "\$@" "\$argument"
done
exec "$browser" "\$@"
END
  chmod +x "$folder/browser"
  export CHROME="$folder/browser"
fi

cd "$(dirname "$0")/.." || exit
exec node "$STET_ROOT/web/browser/screenshots.mjs" --skip-without-chromium "$PROGRAM" tmp/frames.png
