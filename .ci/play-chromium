#!/bin/sh
# Starts Chromium for test/play.sh, with its profile in $PLAY_PROFILE.
#
# Stet removes the profile that it made as soon as Chromium's main process ends. On a busy machine
# the other processes are still writing there, so the removal fails with ENOTEMPTY, and the script
# with it. This leaves that folder empty.
for arg; do
  shift
  case $arg in --user-data-dir=*) arg=--user-data-dir=$PLAY_PROFILE ;; esac
  set -- "$@" "$arg"
done
exec "$PLAY_CHROMIUM" "$@"
