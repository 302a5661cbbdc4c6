#!/bin/sh
# Starts the built server, opens its first screen in Chromium, and saves a picture in tmp/frames.png.
# It fails on a 500, or if the page is blank, or logs or throws an error.
# It's skipped if Chromium doesn't start. To have it fail instead, as in CI, remove --skip-without-chromium.
cd "$(dirname "$0")/.." || exit

# screenshots.mjs removes Chromium's profile while Chromium's helper processes may still be writing to it, and then
# fails with ENOTEMPTY. So Chromium gets another profile, which is removed here once they've ended.
remove_profile() {
  for _ in $(seq 50); do
    pgrep -f -- "--user-data-dir=$PLAY_PROFILE" >/dev/null 2>&1 || break
    sleep 0.1
  done
  rm -rf "$PLAY_PROFILE"
}
if PLAY_CHROMIUM=$(command -v "${CHROME:-${CHROME_PATH:-chromium}}"); then
  PLAY_PROFILE=$(mktemp -d) || exit
  trap remove_profile EXIT
  export PLAY_CHROMIUM PLAY_PROFILE CHROME="$PWD/scripts/chromium.sh"
fi

node "$STET_ROOT/web/browser/screenshots.mjs" --skip-without-chromium "$PROGRAM" tmp/frames.png
