#!/bin/sh
# Chromium's network process outlives the browser, and saves its state while the profile is being
# deleted. That can fail play.sh with ENOTEMPTY, so this keeps the two in one process.
exec chromium --enable-features=NetworkServiceInProcess2 "$@"
