#!/bin/sh
# Starts $PLAY_CHROMIUM with the arguments given, but with $PLAY_PROFILE as its profile. test/play.sh says why.
for argument; do
  shift
  case $argument in --user-data-dir=*) argument=--user-data-dir=$PLAY_PROFILE ;; esac
  set -- "$@" "$argument"
done
exec "$PLAY_CHROMIUM" "$@"
