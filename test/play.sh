#!/bin/sh
# Starts the built server, opens its first screen in Chromium, and saves a picture in tmp/frames.png.
# It fails on a 500, or if the page is blank, or logs or throws an error.
# It's skipped if Chromium doesn't start. To have it fail instead, as in CI, remove --skip-without-chromium.
cd "$(dirname "$0")/.." || exit

# Chromium may still be writing to its profile as screenshots.mjs removes it, which fails the run with
# ENOTEMPTY. So this launcher gives it one in tmp/play, which the next run removes.
if real=${CHROME:-$(command -v chromium)}; then
  rm -rf tmp/play && mkdir -p tmp/play || exit
  export CHROME="$PWD/tmp/play/chromium"
  cat >"$CHROME" <<END
#!/bin/sh
for arg; do
  shift
  case \$arg in --user-data-dir=*) arg="--user-data-dir=$PWD/tmp/play/profile" ;; esac
  set -- "\$@" "\$arg"
done
exec "$real" "\$@"
END
  chmod +x "$CHROME"
fi

exec node "$STET_ROOT/web/browser/screenshots.mjs" --skip-without-chromium "$PROGRAM" tmp/frames.png
