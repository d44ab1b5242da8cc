#!/bin/sh
# Starts the built server, opens its first screen in Chromium, and saves a picture in tmp/frames.png.
# It fails on a 500, or if the page is blank, or logs or throws an error.
# It's skipped if Chromium doesn't start. To have it fail instead, as in CI, remove --skip-without-chromium.
cd "$(dirname "$0")/.." || exit

# screenshots.mjs deletes Chromium's profile while that may still be written to, and then fails with
# ENOTEMPTY. So this gives Chromium a new profile elsewhere, which stays until the next run.
if PLAY_CHROMIUM=$(command -v chromium); then
  rm -rf tmp/play && mkdir -p tmp/play || exit
  cat > tmp/play/chromium <<'END'
#!/bin/sh
for arg do
  shift
  case $arg in --user-data-dir=*) arg="--user-data-dir=$(dirname "$0")/profile" ;; esac
  set -- "$@" "$arg"
done
exec "$PLAY_CHROMIUM" "$@"
END
  chmod +x tmp/play/chromium
  export PLAY_CHROMIUM PATH="$PWD/tmp/play:$PATH"
fi

exec node "$STET_ROOT/web/browser/screenshots.mjs" --skip-without-chromium "$PROGRAM" tmp/frames.png
